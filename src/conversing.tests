// What the tests of conversations share. Each step is followed by a minute's wait, so that open
// pages catch up, and no two steps have the same time.
import test_tabs { BrowserTab, css }
import server/scenarios { TestClient, wait }
import ./cast { give_note, open_first, send_reply }
import ./notes { Subject }

// ## Steps

pub fn offer(writer: TestClient, scene: Str, subject: Subject) -> Text {
  id = give_note(writer, scene, subject)
  wait(1m)
  id
}

pub fn open_next(performer: TestClient) {
  open_first(performer)
  wait(1m)
}

pub fn ask(performer: TestClient, id: Str) {
  send_reply(performer, id, "Which part?", asks_for_answer: true)
  wait(1m)
}

pub fn say(sender: TestClient, id: Str, words: Str) {
  send_reply(sender, id, words)
  wait(1m)
}

// ## What the pages say

pub fn count_beside_from_me(tab: BrowserTab) -> List<Text> {
  tab.texts(css(`nav [href="/from-me"] .count`))
}

// Gives each "Waiting for Bo to answer" and "Bo has answered".
pub fn answering_on(tab: BrowserTab) -> List<Text> { tab.texts(css(".answering")) }

pub const waiting = "Waiting for Bo to answer"
pub const answered = "Bo has answered"
