import tasks

with Turns = Counter.new()

test "chapters take their turns in order, whenever each one comes" (seconds: [u8; 4]) {
  ended = tasks.map([0, 1, 2, 3], index => {
    _ = tasks.sleep(1s * seconds[index])
    expect wait_for(index)
    _ = tasks.sleep(1s)
    at = Clock.monotonic()
    end(index)
    at
  })

  for index in 1..4 { expect ended[index] - ended[index - 1] >= 1s }
}

test "a chapter whose turn never comes waits until it's canceled" {
  expect not tasks.cancel_when(() => wait_for(1), () => { _ = tasks.sleep(1h) })
}
