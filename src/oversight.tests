import test_tabs { BrowserTab, css }
import server/scenarios { wait }
import ./cast { Cast, gather }
import ./main { play }
import ./people { id_of }
import ./scenes { share_scene }

with scenarios, test_tabs

// Returns whether the form says that the facilitator can read it. If not, it has to say why not.
fn promises_a_reader(tab: BrowserTab) -> Bool {
  forms = tab.texts(css("form")).join(" ")
  is_promised = forms.contains("The facilitator can read")
  expect forms.contains("no other facilitator is there to check it") != is_promised
  is_promised
}

test "a writer is told when no other facilitator is there to check their note" {
  play(() => {
    Cast { bo, fay, scene, .. } = gather()
    on_fays = bo.open_tab("/scenes/{share_scene(fay, "Warm-up")}")
    on_anns = bo.open_tab("/scenes/{scene}")
    expect not promises_a_reader(on_fays) and promises_a_reader(on_anns)

    fay.send(Server.people.set_role(id_of(fay, "Cy"), :facilitator))
    wait(5s)
    expect promises_a_reader(on_fays) and promises_a_reader(on_anns)

    fay.send(Server.people.set_disabled(id_of(fay, "Cy"), true))
    wait(5s)
    expect not promises_a_reader(on_fays) and promises_a_reader(on_anns)
  })
}

test "the guide gives the exception for a facilitator who performs" {
  play(() => {
    expect gather().bo
      .open_tab("/guide")
      .screen()
      .contains("no other facilitator is there to check")
  })
}
