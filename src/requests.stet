// What a customer asks for.
import json { Json }
import time
import ./number_set { SomeNumbers }

pub data Request {
  carrier: Text,  // the one that the numbers would leave
  account: Text,
  name: Text,
  postcode: Text = "",
  date: time.Date,  // the day on which the numbers would move
  numbers: SomeNumbers,
}

pub Request is Json
