import pagepair { DeviceError, MarkError, Workload }
import ../helpers { device_with }

test "of two mistakes, the first is reported" {
  var device = device_with(4)
  expect device.write(3, "jay") fails :no_such_page
  expect device.mark_faulty(4, 4) fails :no_such_page
  expect device.wear_out_under(Workload {
    pages: 4,
    hot_pages: 5,
    hot_percent: 101,
  }) fails :bad_pages

  expect device.wear_out_under(Workload {
    pages: 3,
    hot_pages: 4,
    hot_percent: 101,
  }) fails :bad_hot_pages
}

test "a write's errors say what went wrong" {
  expect DeviceError.all.map(error => "{error}") == [
    "there's no logical page with that number",
    "the contents aren't exactly one page long",
    "the device has no room for another page",
    "no replacement could be found, so the page keeps its earlier contents",
  ]
}

test "a mark's errors say what went wrong" {
  expect MarkError.all.map(error => "{error}") == [
    "there's no physical page with that number",
    "a page has no byte at that position",
    "no replacement could be found for the page's data, so the byte isn't marked",
  ]
}
