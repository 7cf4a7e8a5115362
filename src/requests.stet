// What a customer asks for.
import json { Json }
import time
import ./number_set { SomeNumbers }
import ./numbers { PhoneNumber }

pub data Request {
  carrier: Text,  // the one that the numbers would leave
  account: Text,
  name: Text,
  postcode: Text = "",
  date: time.Date,  // the day on which the numbers would move
  numbers: SomeNumbers,
  released_services: List<Text> = [],    // the services that the customer accepts will stop
  new_main_number: PhoneNumber? = none,  // for the numbers that stay, if the main one leaves
}

pub Request is Json
