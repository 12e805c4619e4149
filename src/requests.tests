pub fn open_pairs(requests: Requests) -> Set<(Text, Text)> {
  var pairs = Set<(Text, Text)>()
  requests.by_asker.each((asker, open) => {
    for asked in open { pairs.add((asker, asked)) }
  })

  pairs
}

test "an asker's quota counts only the requests that are open" {
  var requests = Requests(:too_many_requests)
  for i in 0..max_open_per_asker { expect requests.add("eve", "r{i}") }
  expect not requests.add("eve", "r0")
  expect requests.add("eve", "ann") fails :too_many_requests

  requests.forget("r0")
  expect requests.add("eve", "ann")
}
