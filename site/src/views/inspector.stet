// The tabs beside the contract.
import widgets/tabs
import ../focus { Tab }
import ./compare { Compare }
import ./follow { Follow }

pub view Inspector() {
  <div class="inspector">
    <tabs.Tabs
      id="views"
      class="inspector-tabs"
      aria-label="Views"
      items={Tab.all}
      selected={focus.tab}
      on.select={focus.show(value)}
    >
      view label(tab) { {tab.label} }
    </tabs.Tabs>
    <tabs.Panel id="views" class="panel" key={focus.tab}>
      match focus.tab {
        :follow => <Follow/>
        :compare => <Compare/>
      }
    </tabs.Panel>
  </div>
}
