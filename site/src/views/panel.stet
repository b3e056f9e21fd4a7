// The tabs beside the board, one for each part of the job.
import widgets/tabs
import ../state/desk { Part }
import ./debts_panel { DebtsPanel }
import ./friends_panel { FriendsPanel }
import ./lines_panel { LinesPanel }
import ./settle_panel { SettlePanel }

pub view Panel() {
  <aside class="panel">
    <tabs.Tabs
      id="parts"
      aria-label="Steps"
      items={Part.all}
      selected={desk.part}
      on.select={desk.open(value)}
    >
      view label(part) { {part.label} }
    </tabs.Tabs>
    <tabs.Panel id="parts" class="panel-body" key={desk.part}>
      match desk.part {
        :friends => <FriendsPanel/>
        :debts => <DebtsPanel/>
        :lines => <LinesPanel/>
        :settle => <SettlePanel/>
      }
    </tabs.Panel>
  </aside>
}
