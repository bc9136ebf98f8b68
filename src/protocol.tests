fn definition_with(step_count: Size) -> Text {
  "DEFINE f {List.filled_by(step_count, i => "step{i}").join(" ")}"
}

expect parse_request("DEFINE f a b") == :define("f", Funnel { steps: ["a", "b"] })
expect parse_request(definition_with(32)) is :define(_, _)
expect parse_request(definition_with(33)) fails :steps
expect parse_request("DEFINE f") fails :steps
expect parse_request("DEFINE f a b a") fails :steps
expect parse_request("DEFINE f é") fails :name
expect parse_request("DEFINE {"f".repeat(65)} a") fails :name
expect parse_request("DEFINE") fails :args
expect parse_request("FUNNELS f") fails :args
expect parse_request("") fails :unknown

expect parse_request("EVENTS 1000") == :events(1_000)

expect parse_request(
  each("EVENTS", "EVENTS 0", "EVENTS 1001", "EVENTS -1", "EVENTS 1 2")
) fails :batch

expect parse_event("ann 1970-01-01T01:00:01.5+01:00 land")
  == Event { visitor: "ann", at: Moment.from_ms(1_500), name: "land" }

expect parse_event("ann 1700000000 land") fails :time
expect parse_event("é 2026-03-01T10:00:00Z land") fails :name
expect parse_event("ann 2026-03-01T10:00:00Z") fails :args

expect parse_request("REPORT f 2026-03-01") == parse_request("REPORT f 2026-03-01 2026-03-01")
expect parse_request("REPORT f 2026-03-02 2026-03-01") fails :day
expect parse_request("REPORT f 2026-02-30") fails :day
expect parse_request("REPORT f") fails :args

expect parse_request("FOLLOW f 30 2026-03-01") is :follow("f", _, 30)
expect parse_request("FOLLOW f 007 2026-03-01") == parse_request("FOLLOW f 7 2026-03-01 2026-03-01")

expect parse_request(
  "FOLLOW f {each("31", "+1", "-0", "1.0", "1_0", "9".repeat(30))} 2026-03-01"
) fails :args

expect parse_request(each("FOLLOW", "FOLLOW f", "FOLLOW f 1", "FOLLOW f 1 a b c")) fails :args
expect parse_request("FOLLOW é 31 2026-02-30") fails :args
expect parse_request("FOLLOW é 1 2026-02-30") fails :name
expect parse_request("FOLLOW f 1 2026-02-30") fails :day

expect parse_request("EXCLUDE qa") == :exclude("qa")
expect parse_request("EXCLUDE {"q".repeat(64)}") is :exclude(_)
expect parse_request("EXCLUDE {each("é", "q".repeat(65))}") fails :name
expect parse_request(each("EXCLUDE", "EXCLUDE qa qa2", "EXCLUDE é é")) fails :args
expect parse_request(concat(["EXCLUDE q", [0xff]])) fails :name
expect parse_request(concat(["DEFINE f a", [0xff]])) fails :unknown
