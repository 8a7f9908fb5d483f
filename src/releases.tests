import ./audits { Audit }
import ./plans { Plan }
import ./questions { Answer }
import ./samples
import ./trades

test "a table shows exact figures, and one mark for every hidden cell" {
  var audit = Audit.new(samples.group_of(["100* 60 0", "60 60 999999999999000"]))
  for at in [1, 4, 5] { audit.hide(at) }
  expect audit.cleared() is none

  answer = Answer { lowest: [40, 118, 118, 0], highest: [158, 0, 0, 118] }
  audit.record(audit.judge(0, answer) else panic("its range is wide enough"))
  cleared = audit.cleared() else panic("its one sensitive cell has passed")
  expect to_csv(cleared, 0, :by_label).lines() == [
    "a / b,0,1,2,Total",
    "0,x,x,0,160",
    "1,x,x,999999999999000,999999999999120",
    "Total,160,120,999999999999000,999999999999280",
  ]
}

test "a label can't break the table or run as a formula" {
  plan = Plan.new(["a,b"], [])
  records = "company,a,b,value\nAcme,=1+1,\"x, y\",5\nBolt,=1+1,\"x, y\",5\n"
  group = samples.groups_from(trades.read(records, plan.columns), plan, samples.policy)[0]
  cleared = Audit.new(group).cleared() else panic("nothing is sensitive")
  expect to_csv(cleared, 0, :by_label).lines()
    == [`a / b,"x, y",Total`, `"'=1+1","10","10"`, "Total,10,10"]
}
