// What the feeder prints: one line of JSON for each thing that happens.
import format
import json { Json }
import ./schedule { Time }
import ./setup { Amount, Dilution, Microliters }
import ./tube { Outcome, Reason }

pub data Event { at: Time, what: format.Flat<What> }

pub type What =
  | loaded(Loaded)
  | wash
  | booked(Booked)
  | dosed(Dosed)
  | read(Read)
  | doubted(Doubted)
  | result(Settled)
  | ejected(Ejected)
  | rushed(Rushed)
  | rejected(Rejected)
  | stopping

// `urgent` is left out for a routine tube.
pub data Loaded { tube: Text, usable_ul: Microliters, urgent: Bool? = none }

pub data Booked { tube: Text, test: Text, dose_at: Time, read_at: Time }
pub data Dosed { tube: Text, test: Text, ul: Microliters, dilution: Dilution }
pub data Read { tube: Text, test: Text, is_above_range: Bool }
pub data Doubted { tube: Text, test: Text, after: Text }
pub data Settled { tube: Text, test: Text, outcome: format.Flat<TestResult> }
pub data Ejected { tube: Text, drawn_ul: Microliters, results: Map<Text, TestResult> }

pub data Rushed { tube: Text }

// A line of input that put no tube on the rack, or rushed none.
pub data Rejected { line: Int, tube: Text?, reason: Text }

// It has a value and a dilution, or else a reason.
pub data TestResult { value: Amount? = none, dilution: Dilution? = none, reason: Reason? = none }

pub Event is Json
pub TestResult is Json
pub What is Json { tag = :member("event") }

pub fn TestResult.of(outcome: Outcome) -> TestResult {
  // A value is corrected for its dilution, and never comes with a reason.
  claim match outcome {
    :measured(reading, dilution) => result.value is some(value)
      and value.units == reading.units * dilution
      and result.dilution == dilution
      and result.reason is none
    :failed(reason) => result.value is none and result.reason == reason
  }

  match outcome {
    :measured(reading, dilution) => TestResult { value: Amount(reading) * dilution, dilution }
    :failed(reason) => TestResult { reason }
  }
}

pub fn Event.new(at: Time, take what: What) -> Event {
  Event { at, what: format.Flat { value: what } }
}

pub fn Event.line(self) -> Text { "{json.encode(self)}\n" }
