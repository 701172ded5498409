test "no two kinds of mark differ only in color" {
  shapes = Mark.all.map(mark => mark.draw("1").into_text().replace("mark {mark.name}", "mark"))
  expect Set.of(shapes).size == Mark.all.size
}
