import ./helpers { on }
import ./reader

fn explained(formula: Str, today: Str = "2027-03-10") -> List<Text> {
  file = reader.read("""
    forecast 0 days ahead
    source sales delay 2 days
    source visits delay 5 days
    source promotions known in advance
    x = {formula}
    input x
    """)
  explain(file, file.inputs[0], on(today))
}

test "every late source is shown, and no other" {
  expect explained("sales / visits * promotions") == [
    "The forecast made on 2027-03-10 for 2027-03-10 can't have it until 2027-03-15:",
    "  line 5: x = sales / visits * promotions",
    "    needed for 2027-03-10",
    "  line 3: source visits delay 5 days",
    "    needed for 2027-03-10",
    "    but that isn't all published until 2027-03-15",
    "  line 2: source sales delay 2 days",
    "    needed for 2027-03-10",
    "    but that isn't all published until 2027-03-12",
  ]
  expect not explained("shift(sales / visits, 2)").any(line => line.contains("source sales"))
}

test "a month that's still open is a cause by itself" {
  expect explained("monthly_total(promotions)") == [
    "The forecast made on 2027-03-10 for 2027-03-10 can't have it until 2027-03-31:",
    "  line 5: x = monthly_total(promotions)",
    "    needed for 2027-03-10",
    "    but its month doesn't close until 2027-03-31",
  ]
}

fn causes_in(formula: Str, today: Str) -> List<Text> {
  explained(formula, today).filter(line => line.contains(" but "))
}

test "each open month inside a formula is named once, and one that closes today isn't" {
  total = "monthly_total(promotions)"
  march = "    but its month doesn't close until 2027-03-31"
  april = "    but its month doesn't close until 2027-04-30"
  expect causes_in("{total} / shift_months({total}, -1) - {total}", "2027-03-30") == [march, april]
  expect causes_in("{total} / shift_months({total}, -1)", "2027-03-31") == [april]
}
