// Finds the runs that different jobs share, without comparing every two jobs.
part of stock

spec fn has_all_shared(stock: Set<Run>, a: Set<Run>, b: Set<Run>) -> Bool {
  every run in a {
    if b.has(run) { stock.has(run) }
  }
}

// True if at least two jobs have the run.
spec fn is_shared(run: Run, runs: [Set<Run>]) -> Bool {
  opaque

  any a in 0..runs.size, b in 0..a { runs[a].has(run) and runs[b].has(run) }
}

// `runs` has each job's runs. Comparing every two jobs would be too slow, so they're only compared
// if they share a run that isn't in the stock yet, and then only once.
fn add_shared_by_different_jobs(edit stock: Set<Run>, jobs: [Job], runs: [Set<Run>], sign: Sign) {
  require runs.size == jobs.size

  claim every run in old stock { stock.has(run) }
  claim every run in stock { (old stock).has(run) or is_shared(run, runs) }
  claim every a in 0..jobs.size, b in 0..a {
    if differ(jobs[a], jobs[b], sign) { has_all_shared(stock, runs[a], runs[b]) }
  }

  var users_by_run = Map<Run, List<Size>>()
  var last_compared_with = List<Size>.filled_by(jobs.size, user => user)
  for user in 0..jobs.size {
    add_shared_with_earlier(
      edit stock,
      user,
      jobs,
      runs,
      sign,
      edit users_by_run,
      edit last_compared_with,
    )
  }
}

// True if it lists the first `count` jobs under each of their runs, unless that's stock already.
spec fn is_index_of(
  users_by_run: Map<Run, List<Size>>,
  runs: [Set<Run>],
  count: Int,
  stock: Set<Run>,
) -> Bool {
  0 <= count <= runs.size
    and (every run, users in users_by_run {
      every user in users { user < runs.size and user < count and runs[user].has(run) }
    })
    and every user in 0..count {
      every run in runs[user] {
        stock.has(run) or (users_by_run.has(run) and users_by_run[run].has(user))
      }
    }
}

// Adds what the job at `user` shares with earlier ones that are different, and indexes its runs.
fn add_shared_with_earlier(
  edit stock: Set<Run>,
  user: Size,
  jobs: [Job],
  runs: [Set<Run>],
  sign: Sign,
  edit users_by_run: Map<Run, List<Size>>,
  edit last_compared_with: List<Size>,
) {
  proved require user < jobs.size
    and runs.size == jobs.size
    and last_compared_with.size == jobs.size
  proved require last_compared_with[user] == user
  proved require is_index_of(users_by_run, runs, user, stock)
  proved require every each, last in last_compared_with {
    last == each or (each < user and last < user)
  }

  claim every run in old stock { stock.has(run) }
  claim every run in stock { (old stock).has(run) or is_shared(run, runs) }
  claim every b in 0..user {
    if differ(jobs[user], jobs[b], sign) { has_all_shared(stock, runs[user], runs[b]) }
  }

  claim is_index_of(users_by_run, runs, user + 1, stock)
  claim last_compared_with.size == jobs.size
  claim every each, last in last_compared_with { last == each or (each < user and last <= user) }

  own_runs = runs[user].keys()
  for at, run in own_runs {
    invariant every each in old stock { stock.has(each) }
    invariant every each in stock { (old stock).has(each) or is_shared(each, runs) }
    invariant last_compared_with.size == jobs.size and last_compared_with[user] == user
    invariant every each, last in last_compared_with {
      last == each or (each < user and last <= user)
    }

    invariant every b in 0..user {
      if last_compared_with[b] == user and differ(jobs[user], jobs[b], sign) {
        has_all_shared(stock, runs[user], runs[b])
      }
    }

    invariant every each, users in users_by_run {
      every b in users { b <= user and runs[b].has(each) }
    }

    invariant every b in 0..user {
      every each in runs[b] {
        stock.has(each) or (users_by_run.has(each) and users_by_run[each].has(b))
      }
    }

    invariant every each in own_runs[..at] {
      stock.has(each) or (users_by_run.has(each) and users_by_run[each].has(user))
    }

    invariant every each in own_runs[..at] {
      stock.has(each) or every b in 0..user {
        if runs[b].has(each) { last_compared_with[b] == user }
      }
    }

    if stock.has(run) { continue }

    spec last_before = last_compared_with
    edit earlier_users = users_by_run.get_or_insert(run, [])
    if first_different(user, earlier_users, jobs, sign, edit last_compared_with) is some(earlier) {
      prove last_before[earlier] != user
      prove earlier < user and runs[earlier].has(run)
      stock.add_all(runs[user].intersection(runs[earlier]))
    }

    earlier_users.push(user)
  }
}

// Returns the first of these jobs that's different from `user`, among those not yet compared with
// it.
fn first_different(
  user: Size,
  others: [Size],
  jobs: [Job],
  sign: Sign,
  edit last_compared_with: List<Size>,
) -> Size? {
  proved require user < jobs.size and last_compared_with.size == jobs.size

  claim last_compared_with.size == jobs.size
  claim if result is some(other) {
    others.has(other) and other < jobs.size and (old last_compared_with)[other] != user
  }

  claim if result is none {
    every other in others { last_compared_with.get(other) == user }
  }

  claim every other, last in last_compared_with {
    last == (old last_compared_with)[other]
      or (last == user and (result == other or not differ(jobs[user], jobs[other], sign)))
  }

  for other in others {
    if last_compared_with[other] == user { continue }

    last_compared_with[other] = user
    if are_different(jobs[user], jobs[other], sign) { return other }
  }

  none
}
