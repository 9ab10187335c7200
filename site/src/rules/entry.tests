import ./fixtures { april, hourly, in_blocks, project, retained }
import ./sample { sample_month }

test "opening a client's form and saving it changes none of their terms" {
  for client in sample_month(april).clients {
    expect Entry.of(client).client() == Client { ..client, hours: 0 }
    expect problem_with(client, []) is none
  }
}

test "nor does it change their block" {
  client = in_blocks(each(1, 40), each(hourly(50, 8), retained(900, 10, 80)))
  expect Entry.of(client).client() == client
}

test "terms that can't be met are refused" {
  expect problem_with(project([]), []) == "Add at least one milestone."
  expect problem_with(hourly(50, 8, promised: 8), []) is none
  expect problem_with(hourly(50, 8, promised: 9), []) is not none
  expect problem_with(Client { ..hourly(50, 744), meetings: 1 }, []) is not none
}

test "names that differ only in case are the same" {
  expect problem_with(Client { ..hourly(50, 8), name: "HOURLY" }, [hourly(60, 9)]) is not none
}

test "carried hours count toward the longest month, but can't be promised a second time" {
  client = retained(900, 10, 80, carried: 731)
  expect problem_with(Client { ..client, promised: 13 }, []) is none
  expect problem_with(Client { ..client, promised: 14 }, [])
    == "You've promised 14 hours of work, but they only have 13, besides those carried over."
  expect problem_with(Client { ..client, meetings: 1 }, []) is not none
}
