import server/scenarios { TestClient, kill, start, wait }
import ./cast { Cast, gather, set_switch }
import ./main { play }
import ./offers

with scenarios

fn is_on(performer: TestClient) -> Bool { performer.send(Server.offers.my_week()).is_read_first }

test "the switch starts off, is each person's own, and stays as they leave it" {
  play(() => {
    Cast { ann, bo, .. } = gather()
    expect not is_on(ann)
    set_switch(ann, true)
    set_switch(bo, false)
    kill()
    start([])
    wait(168h)
    expect is_on(ann) and not is_on(bo)
    set_switch(ann, false)
    expect not is_on(ann)
  })
}
