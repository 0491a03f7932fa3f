test "a save is late from the first millisecond after its deadline" {
  ticket = Ticket { id: "a", deadline: 1s }
  expect ack_line(ticket, 999ms) == "ack a"
  expect ack_line(ticket, 1s) == "ack a"
  expect ack_line(ticket, 1001ms) == "ack a late by 1ms"
}
