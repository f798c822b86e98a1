// Finds the meanings of some words from the words that they bring to mind.
import linkcommunities

const associations = """
  bank loan, bank money, bank interest, loan money, loan interest, money interest
  bank river, bank stream, river stream, river current, stream current, bank current
  current wire, current voltage, wire voltage
  interest hobby, interest pastime, hobby pastime
  """

fn main() {
  var edges = List<(Str, Str)>()
  for line in associations.lines() {
    for pair in line.split(',') {
      [first, second] = pair.words().list() else panic("each pair has two words")
      edges.push((first, second))
    }
  }

  found = linkcommunities.cluster(edges).best_cut()
  Console.print("density {found.level.density.to_fixed(2)}")
  for number, community in found.communities {
    Console.print("community {number}: {community.nodes.join(" ")}")
  }

  for word in found.bridges() {
    shares =
      found.memberships[word].map(each => "{(100.0 * each.share).round()}% in {each.community}")
    Console.print("{word} is {shares.join(", ")}")
  }
}
