// Parses what clients send. README.md lists the commands.
import ./funnels { Funnel, Steps }
import ./names { EventName, FunnelName }
import ./rejection { Rejection }

pub type Request = define(name: FunnelName, funnel: Funnel) | list_funnels

pub fn parse_request(line: [u8]) -> Request {
  text = line.utf8() else fail Rejection.unknown
  words = text.words().list()
  match words[..] {
    ["DEFINE", name, ..] => :define(parse_funnel_name(name), parse_funnel(words[2..]))
    ["FUNNELS"] => :list_funnels
    ["DEFINE" | "FUNNELS", ..] => fail Rejection.args
    else => fail Rejection.unknown
  }
}

fn parse_funnel(words: [Str]) -> Funnel {
  names = words.map(word => parse_event_name(word))
  Funnel { steps: Steps.of(names) else fail Rejection.steps }
}

fn parse_funnel_name(word: Str) -> FunnelName { FunnelName.of(word) else fail Rejection.name }

fn parse_event_name(word: Str) -> EventName { EventName.of(word) else fail Rejection.name }
