import system { FakeLog, FakeStdout }

test "the consultant can't finish what the auditor started" {
  var stdout = FakeStdout.new()
  code = with Console = edit stdout, Log = FakeLog.new() { main() }
  expect code == 0
  expect stdout.out.utf8_lossy() == """
    The auditor asks for bonus, bonus percent
      Would expose: salary
        bonus is in this request
        bonus percent is in this request
        salary follows from bonus, bonus percent (bonus formula)
      Withheld: bonus percent, to protect salary
      Sent: bonus
    The consultant asks for job title, grade
      Already exposed: home town
        postcode was released to consultant
        home town follows from postcode (postcode map)
      Would expose: salary
        bonus was released to auditor
        grade is in this request
        bonus percent follows from grade (bonus scale)
        salary follows from bonus, bonus percent (bonus formula)
      Withheld: grade, to protect salary
      Sent: job title

    """
}
