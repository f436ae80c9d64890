test "a phrase's beats are those of its figures, and then the closing thump" {
  phrase = Phrase { figures: [:coconut, :nap, :banana] }
  expect phrase.beats() == [0, 1, 2, 4, 8, 9, 11, 12]
  expect phrase.beats().map(slot => Text(phrase.word_at(slot))).join(" ")
    == "CO CO NUT NAP BA NA NA HOO!"
}

test "only a nap, a mango and a tiptoe have a rest" {
  expect Figure.all.filter(figure => figure.rests_at(2)) == [:nap, :mango, :tiptoe]
  phrase = Phrase { figures: [:big_ape, :mango, :tiptoe] }
  expect phrase.rests() == [6, 10]
  expect phrase.rest_between(5, 8) == 6
  expect phrase.rest_between(0, 5) is none
}

test "every figure begins with a thump, and no two sound alike" {
  expect Figure.all.all(figure => figure.strikes(0))
  expect Set.of(Figure.all.map(figure => Phrase { figures: [figure] }.beats())).size == 8
}
