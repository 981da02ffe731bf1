type Member = Int where 0 <= it < 6

test "a line agrees with a plain list, as numbers join it and leave it" (members: List<Member>) {
  var line = Line.new(5), plain = List<Size>()
  line.raise_limit()
  for member in members {
    if plain.find(member) is some(index) {
      line.remove(member)
      _ = plain.remove(index)
    } else {
      line.push(member)
      plain.push(member)
    }

    expect line.members() == plain and line.first == plain.first()
  }
}
