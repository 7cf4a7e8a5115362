part of registry

proof fn counts_accounts_by_ranges(accounts: [Account], n: Int) {
  claim accounts.flat_map(account => account.numbers.ranges).count(range => range.has(n))
    == accounts.count(account => account.numbers.has(n))

  if accounts.last() is some(last) {
    counts_accounts_by_ranges(accounts[..accounts.size - 1], n)
    lists_each_number_once(last.numbers, n)
  }
}

proof fn counts_both(ranges: [Range], i: Int, j: Int, n: Int) {
  require 0 <= i < j < ranges.size, ranges[i].has(n), ranges[j].has(n)

  claim ranges.count(range => range.has(n)) >= 2
}

proof fn counts_at_most_one(ranges: [Range], n: Int) {
  require every j in 0..ranges.size {
    every i in 0..j { ranges[i].last < ranges[j].first }
  }

  claim ranges.count(range => range.has(n)) <= 1
}

proof fn files_separately(filed: Map<AccountKey, GroupedAccount>, given: [Account]) {
  require share_no_number(given), are_filed_rightly(filed)
  require every account in given { is_well_formed(account) }
  require every _, grouped in filed { given.has(grouped.account) }

  claim are_separate(filed)
}
