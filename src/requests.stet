// What a customer asks for.
import json { Json }
import time
import ./number_set { NumberSet, SomeNumbers, covers, overlap }
import ./numbers { PhoneNumber }

pub data Request {
  carrier: Text,  // the one that the numbers would leave
  account: Text,
  name: Text,
  postcode: Text = "",
  date: time.Date,  // the day on which the numbers would move
  numbers: SomeNumbers,
  except: NumberSet = NumberSet.empty(),  // the numbers to leave with the old carrier
  released_services: List<Text> = [],     // the services that the customer accepts will stop
  new_main_number: PhoneNumber? = none,   // for the numbers that stay, if the main one leaves
} where leaves_some(numbers, except), "excepts all of its numbers, so none is requested"

pub Request is Json

fn leaves_some(numbers: NumberSet, except: NumberSet) -> Bool {
  claim result == (except.is_empty() or not covers(except, numbers))

  except.is_empty() or not numbers.without(except).is_empty()
}

pub fn Request.requested(self) -> SomeNumbers {
  claim every n: Int { result.has(n) == (@numbers.has(n) and not @except.has(n)) }
  claim if not overlap(@numbers, @except) { result == @numbers }

  if @except.overlaps(@numbers) { @numbers.without(@except) } else { @numbers }
}

// The same request, with its ranges cut around the excepted numbers. Faults, corrections and
// stranding are worked out from this form, so they take `numbers` for the requested ones.
pub fn Request.cut(self) -> Request {
  // Other claims are stated with this form, so they rely on nothing else having changed.
  claim result.numbers == @requested(), result.except.is_empty()
  claim result == Request { ..self, numbers: result.numbers, except: result.except }

  Request { ..self, numbers: @requested(), except: NumberSet.empty() }
}
