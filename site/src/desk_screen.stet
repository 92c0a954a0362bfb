// Where a facilitator reads every note.
import extra/data_table/pagination { Pagination }
import widgets/tabs
import ../../src/desk { Tray }
import ./layout { Shell }
import ./note_card { NoteCard }
import ./parts { Empty }

view DeskScreen(edit tray: Tray = :unread, edit page: Int = 1) at "/desk" in Shell {
  live listed = await Server.desk.list(@tray, @page)

  <title>"Desk"</title>
  <hgroup>
    <h1>"Desk"</h1>
    <p>"Every note in the workshop, apart from any about your own scenes."</p>
  </hgroup>
  <tabs.Tabs
    id="trays"
    aria-label="Trays"
    items={Tray.all}
    selected={@tray}
    on.select={(@tray, @page) = (value, 1)}
  >
    view label(item) { {item.label} }
  </tabs.Tabs>
  <tabs.Panel id="trays" class="stack">
    if @listed.notes.is_empty() { <Empty title="Nothing here">{hint(@tray)}</Empty> }
    <div class="note-cards">
      for note in @listed.notes { <NoteCard note={note}/> }
    </div>
    if @listed.page_count > 1 {
      <Pagination page={@listed.number} page_count={@listed.page_count} on.change={@page = value}/>
    }
  </tabs.Panel>
}

table hint(tray: Tray) -> Str {
  :unread  => "You're up to date. A note comes back here if it's edited or gets a reply."
  :sealed  => "No notes are waiting to be opened."
  :opened  => "Nobody has opened a note yet."
  :removed => "No notes have been removed."
}
