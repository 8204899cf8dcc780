import ../rules/boat { Side }
import ../rules/vector { Vector }

fn excuse(side: Side?, spot: Vector) -> Text {
  scrape = Contact { tick: 0, obstacle: "the quay", part: :bow, surface: :hull, spot, speed: 0.1 }
  advice(:contact(scrape), World(:first_landing).after_order(:fenders(side)))
}

test "the advice on a scrape says why the fenders didn't help" {
  port_bow = Vector(3.8, -1.0)
  expect excuse(none, port_bow).contains("stowed")
  expect excuse(:starboard, port_bow).contains("other side")
  expect excuse(:port, port_bow).contains("don't cover her ends")
  expect excuse(:port, Vector(0.5, -1.7)).contains("couldn't keep that off")
}

test "an attempt that's given up lists what was left" {
  expect advice(:ending(none), World(:ferry_glide))
    == "Still to do: get her into the box starboard side to, make 3 lines fast, lie still for five seconds."
}
