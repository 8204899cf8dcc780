const layouts: Str = embed "../../layouts.css"

test "the code and the stylesheets agree on which windows are cramped" {
  expect layouts.contains("@custom-variant cramped (@media {cramped});")
}
