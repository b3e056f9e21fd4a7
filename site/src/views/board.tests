import test_tabs { css, open_tab }
import ../helpers { arrows, bills, roads }

with test_tabs

test "the first screen draws the sample's debts, lines and net positions" {
  tab = open_tab("/")
  expect tab.texts(css(".token b")).join(" ") == "Ana Ben Cleo Dev Elif Finn Gus Hana"
  expect tab.texts(css(".token small")).join(" ")
    == "+€112.10 −€53.60 +€16 −€54.75 +€50.80 −€48.05 even −€22.50"
  expect arrows(tab).join(" ")
    == "Ana→Ben Ana→Cleo Ana→Elif Ben→Ana Ben→Gus Cleo→Elif Cleo→Finn "
      + "Dev→Ana Dev→Cleo Dev→Hana Elif→Ben Elif→Dev Elif→Gus Finn→Ana Finn→Ben Finn→Hana "
      + "Gus→Cleo Gus→Dev Hana→Cleo Hana→Elif"
  expect roads(tab).join(" ")
    == "Ana–Ben Ana–Gus Ana–Hana Ben–Cleo Cleo–Elif Cleo–Hana Dev–Gus Elif–Finn Finn–Gus Gus–Hana"
  expect tab.texts(css(".tag.person-0")) == ["€12.40", "€20", "€31.50"]
}

test "the sample shows a bill that's shared in each way" {
  expect bills(open_tab("/"))[..3] == [
    "Apartment, paid by Ana | By parts: Ana, Ben, Dev and Finn | €240.00",
    "Fado night, paid by Cleo | Evenly: Ana, Cleo and Gus | €94.50",
    "Sardines, paid by Finn | By amounts: Cleo and Finn | €40.75",
  ]
}
