// The tests of what a phone sends and keeps are in phone/, and can use what's declared here.
import ./samples { at, sample }

fn phone_with(
  notices: [Notice],
  capacity: Capacity = 9,
  id: Int = 0,
  max_delay: Second = 0,
) -> Phone {
  var phone = Phone.new(PhoneId(id), capacity, max_delay, 0, at(0))
  for held in notices { phone.post(held) }
  phone
}

test "an expired notice is forgotten altogether" {
  var phone = phone_with([sample(1, expires: 1)])
  phone.tick(at(0))
  expect phone.beacon().held.is_empty() and phone.beacon().shown.is_empty()
}
