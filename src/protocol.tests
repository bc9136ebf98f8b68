fn definition_with(step_count: Size) -> Text {
  "DEFINE f {List.filled_by(step_count, i => "step{i}").join(" ")}"
}

expect parse_request("DEFINE f a b") == :define("f", Funnel { steps: ["a", "b"] })
expect parse_request(definition_with(32)) is :define(_, _)
expect parse_request(definition_with(33)) fails :steps
expect parse_request("DEFINE f") fails :steps
expect parse_request("DEFINE f a b a") fails :steps
expect parse_request("DEFINE f é") fails :name
expect parse_request("DEFINE {"f".repeat(65)} a") fails :name
expect parse_request("DEFINE") fails :args
expect parse_request("FUNNELS f") fails :args
expect parse_request("") fails :unknown
