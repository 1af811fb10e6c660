// The panel beside the map, with a tab for each question that it answers.
import widgets/tabs
import ../state/focus { Topic }
import ./corner_detail { CornerDetail }
import ./corner_list { CornerList }
import ./gains { Gains }
import ./laps { Laps }
import ./notice { RefusalNotice }

pub view Panel() {
  <aside class="panel" aria-label="Analysis">
    <tabs.Tabs
      id="topics"
      aria-label="Topics"
      items={Topic.all}
      selected={focus.topic}
      on.select={focus.open(value)}
    >
      view label(topic) { {topic.title} }
    </tabs.Tabs>
    <tabs.Panel id="topics" class="panel-body">
      match focus.topic {
        :time => <Gains/>
        :laps => <Laps/>
        :corners => if focus.turn is some(turn) {
          <CornerDetail turn={turn}/>
        } else {
          <RefusalNotice/>
          <CornerList/>
        }
      }
    </tabs.Panel>
  </aside>
}
