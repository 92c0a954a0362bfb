// Where a performer opens a thread about their scene, and edits what they said about it.
import editing { Draft }
import router
import ../../src/offers
import ../../src/scenes { SceneDetails }
import ../../src/weeks { Allowance }
import ./allowance { AllowancePicker }
import ./layout { Shell }
import ./parts { Field, TextArea }
import ./read_first { ReadFirstSwitch }

view NewSceneScreen() at "/share" in Shell {
  live week = await Server.offers.my_week()
  var picked: Allowance? = none
  var draft = Draft<SceneDetails>.blank()

  <title>"Share a scene"</title>
  <form
    class="card form-page"
    edits={edit @draft}
    key={1}
    on.submit={
      id = await Server.scenes.share(@picked, form)
      router.push("/scenes/{id}")
    }
  >
    <hgroup><h1>"Share a scene"</h1><p>"Only people in the workshop will see it."</p></hgroup>
    <SceneFields details={edit @draft}/>
    <AllowancePicker
      chosen={if @picked is none { @week.allowance } else { @picked }}
      on.pick={@picked = value}
    />
    <ReadFirstSwitch is_on={@week.is_read_first}/>
    <footer>
      <button class="primary">"Share it"</button>
      <button type="button" class="ghost" on.click={router.push("/")}>"Cancel"</button>
    </footer>
  </form>
}

view EditSceneScreen(id: Text) at "/scenes/{id}/edit" in Shell {
  live scene = await Server.scenes.one(id)
  var draft = Draft.of(@scene.details)

  <title>"Edit your scene"</title>
  <form
    class="card form-page"
    edits={edit @draft}
    key={id}
    on.submit={
      await Server.scenes.update(id, form)
      router.push("/scenes/{id}")
    }
  >
    <h1>"Edit your scene"</h1>
    <SceneFields details={edit @draft}/>
    <footer>
      <button class="primary">"Save"</button>
      <button type="button" class="ghost" on.click={router.push("/scenes/{id}")}>"Cancel"</button>
    </footer>
  </form>
}

view SceneFields(edit details: Draft<SceneDetails>) {
  <Field label="Name of your scene" value={edit @details.title} required autocomplete="off"/>
  <TextArea label="What happens in it? (optional)" value={edit @details.about}/>
  <Field
    label="Anything you'd like to ask? (optional)"
    value={edit @details.question}
    placeholder="Did the ending make sense?"
    autocomplete="off"
  />
}
