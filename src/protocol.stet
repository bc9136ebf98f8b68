// Parses what clients send. README.md lists the commands.
import time { Date }
import ./funnels { Funnel, Steps }
import ./names { EventName, FunnelName, Visitor }
import ./periods { Days, Period }
import ./rejection { Rejection }
import ./visits { Event }

// A batch is saved in one change, which other writers wait for.
pub type BatchSize = Int where 1 <= it <= 1_000

pub type Request =
  | events(count: BatchSize)  // That many lines follow, each with an event.
  | sign_in(token: Text)
  | define(name: FunnelName, funnel: Funnel)
  | finalize(day: Date)
  | exclude(visitor: Visitor)
  | list_funnels
  | report(name: FunnelName, period: Period)
  | follow(name: FunnelName, period: Period, days: Days)
  | late(name: FunnelName, period: Period)

// Why a batch was rejected. Its events count from 1.
pub data BadEvent { reason: Rejection, number: Int }

pub fn parse_request(line: [u8]) -> Request {
  text = line.utf8_lossy()
  words = text.words().list()
  match words[..] {
    // A visitor's token is judged as it is in an event, so one that isn't UTF-8 is a bad name.
    ["EXCLUDE", visitor] => :exclude(parse_visitor(visitor))
    ["EXCLUDE", ..] => fail Rejection.args
    _ if line.utf8() is none => fail Rejection.unknown
    ["EVENTS", count] => :events(parse_batch_size(count) else fail Rejection.batch)
    ["EVENTS", ..] => fail Rejection.batch
    ["AUTH", token] => :sign_in(token)
    ["DEFINE", name, ..] => :define(parse_funnel_name(name), parse_funnel(words[2..]))
    ["FINALIZE", day] => :finalize(parse_day(day))
    ["FUNNELS"] => :list_funnels
    ["REPORT", name, ..] => :report(parse_funnel_name(name), parse_period(words[2..]))
    ["FOLLOW", name, word, ..] => {
      days = parse_days(word) else fail Rejection.args
      :follow(parse_funnel_name(name), parse_period(words[3..]), days)
    }
    ["LATE", name, ..] => :late(parse_funnel_name(name), parse_period(words[2..]))
    ["AUTH" | "DEFINE" | "FINALIZE" | "FUNNELS" | "REPORT" | "FOLLOW" | "LATE", ..] =>
      fail Rejection.args
    else => fail Rejection.unknown
  }
}

pub fn parse_event(line: [u8]) -> Event {
  [visitor, at, name] = line.utf8_lossy().words().list() else fail Rejection.args
  Event {
    visitor: parse_visitor(visitor),
    at: time.parse(at) else fail Rejection.time,
    name: parse_event_name(name),
  }
}

fn parse_batch_size(word: Str) -> BatchSize? { BatchSize.of(try word.parse_digits(10)) }

fn parse_days(word: Str) -> Days? { Days.of(try word.parse_digits(10)) }

fn parse_funnel(words: [Str]) -> Funnel {
  names = words.map(word => parse_event_name(word))
  Funnel { steps: Steps.of(names) else fail Rejection.steps }
}

fn parse_period(words: [Str]) -> Period {
  (first, last) = match words {
    [only] => (parse_day(only), parse_day(only))
    [first, last] => (parse_day(first), parse_day(last))
    else => fail Rejection.args
  }

  if first > last { fail Rejection.day }
  Period { first, last }
}

fn parse_day(word: Str) -> Date { Date.parse(word) else fail Rejection.day }

fn parse_visitor(word: Str) -> Visitor { Visitor.of(word) else fail Rejection.name }

fn parse_funnel_name(word: Str) -> FunnelName { FunnelName.of(word) else fail Rejection.name }

fn parse_event_name(word: Str) -> EventName { EventName.of(word) else fail Rejection.name }
