// A performer's week, across all of their scenes.
import ../../src/weeks
import ./allowance { AllowancePicker }
import ./layout { Shell }

view ForMeScreen() at "/for-me" in Shell {
  live chosen = await Server.weeks.my_allowance()

  <title>"Notes for me"</title>
  <hgroup><h1>"Notes for me"</h1><p>"Nothing opens unless you open it."</p></hgroup>
  <AllowancePicker chosen={@chosen} on.pick={await Server.weeks.set_allowance(value)}/>
}
