import ./fraction { ratio, whole }
import ./measure { Unit }
import ./reply { Refusal }

fn exactly(amount: Fraction, unit: Unit, name: Str) -> Mention {
  Mention { amount: :exactly(Quantity { amount, unit }), name }
}

test "a quantity can be written in several ways" {
  expect parse(each("250 g plain flour", "250g Plain Flour", " 250 grams of the plain flour "))
    == exactly(whole(250), :gram, "plain flour")
  expect parse(each("1 1/2 cups milk", "1½ cups of milk", "1.5 CUP milk"))
    == exactly(ratio(3, 2), :cup, "milk")
  expect parse(each("3 eggs", "3 x eggs")) == exactly(whole(3), :item, "eggs")
}

test "an amount can be a share, the rest, or left out" {
  expect parse(each("half of the filling", "1/2 of filling"))
    == Mention { amount: :share(ratio(1, 2)), name: "filling" }
  expect parse(each("rest of filling", "the rest of the filling"))
    == Mention { amount: :rest, name: "filling" }
  expect parse("Half-filled tart") == Mention { amount: :unstated, name: "half-filled tart" }
  expect parse("CRÈME fraîche").name == "crème fraîche"
}

test "after a number or half, \"the\" means what \"of the\" does" {
  amount = each("half ", "1/3 ", "½", "0.25 ", "1 ", "1 1/2 ", "2 ", "0 ")
  name = each("", " eggs", " cup cakes", " the eggs", " half of it")
  read = (parse("{amount}the{name}") catch refused {
    expect parse("{amount}of the{name}") fails Refusal { reason: refused.reason }
    return
  })

  expect read == parse("{amount}of the{name}")
}

test "a name can begin with half or the letters of \"the\", if it isn't a share" {
  name = each("half tart", "half and half", "half theft", "thermidor")
  expect parse(name) == Mention { amount: :unstated, name }
  expect parse("2 {name}") == exactly(whole(2), :item, name)
}

test "what's unclear is refused" {
  text = each(
    "",
    "3",
    "250 g",
    "0 eggs",
    "-1 eggs",
    "1/0 eggs",
    "1 of the eggs",
    "2dl milk",
    "2-3 eggs",
    "1 a, b",
    "1 g rest of it",
    "1 g half the sugar",
  )
  expect parse(text) fails Refusal { .. }
}

expect parse("x".repeat(81)) fails Refusal { .. }

test "no text panics" (text: Text) {
  _ = parse(text) catch _ { return }
}

expect differ_by_plural("egg", "eggs") and differ_by_plural("peaches", "peach")
expect differ_by_plural("cherry", "cherries")
expect not differ_by_plural("egg", "egg whites")
