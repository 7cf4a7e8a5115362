// What a customer asks for: as it's written, and with its ranges cut around the excepted numbers.
import json { Json }
import time
import ./number_set { NumberSet, SomeNumbers, covers, overlap }
import ./numbers { PhoneNumber }

pub data Request {
  carrier: Text,  // the one that the numbers would leave
  account: Text,
  name: Text,
  postcode: Text = "",
  date: time.Date,                        // the day on which the numbers would move
  numbers: SomeNumbers,                   // as written, so some may be excepted
  except: NumberSet = NumberSet.empty(),  // the numbers to leave with the old carrier
  released_services: List<Text> = [],     // the services that the customer accepts will stop
  new_main_number: PhoneNumber? = none,   // for the numbers that stay, if the main one leaves
} where leaves_some(numbers, except), "excepts all of its numbers, so none is requested"

pub Request is Json

fn leaves_some(numbers: NumberSet, except: NumberSet) -> Bool {
  claim result == (except.is_empty() or not covers(except, numbers))

  except.is_empty() or not numbers.without(except).is_empty()
}

pub fn Request.requested(self) -> SomeNumbers {
  claim every n: Int { result.has(n) == (@numbers.has(n) and not @except.has(n)) }
  claim if not overlap(@numbers, @except) { result == @numbers }

  if @except.overlaps(@numbers) { @numbers.without(@except) } else { @numbers }
}

// What a request asks of its account. Faults, corrections and stranding are worked out from this.
// It borrows from the request, so a copy with other numbers costs little.
pub data CutRequest {
  name: Str,
  postcode: Str,
  date: time.Date,
  requested: NumberSet,  // the written numbers that aren't excepted
  released_services: [Text],
  new_main_number: PhoneNumber?,
}

pub fn Request.cut(self) -> CutRequest {
  // Other claims are stated with this form, so they rely on nothing else having changed.
  claim result.requested == @requested()
  claim result.name == @name, result.postcode == @postcode, result.date == @date
  claim result.released_services == @released_services, result.new_main_number == @new_main_number

  CutRequest {
    name: @name,
    postcode: @postcode,
    date: @date,
    requested: @requested(),
    released_services: @released_services,
    new_main_number: @new_main_number,
  }
}
