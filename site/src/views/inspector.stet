// The tabs beside the contract.
import widgets/tabs
import ../desk
import ../focus
import ./all_links { AllLinks }
import ./compare { Compare }
import ./follow { Follow }
import ./paper { Paper }
import ./review_list { ReviewList }

pub view Inspector() {
  <div class="inspector">
    <tabs.Tabs
      id="views"
      class="inspector-tabs"
      aria-label="Views"
      items={focus.tabs}
      selected={focus.tab}
      on.select={focus.show(value)}
    >
      view label(tab) {
        count = desk.review.problem_count()
        {tab.label}
        if tab == :review and count > 0 { " " <span class="badge danger">"{count}"</span> }
      }
    </tabs.Tabs>
    if desk.contract.stranded_count() > 0 and focus.tab != :review {
      <p class="alert warning" role="status">
        "Review lists {desk.contract.stranded_count().with_noun("correction")} that the page can no longer apply."
      </p>
    }
    <tabs.Panel id="views" class="panel" key={focus.tab}>
      match focus.tab {
        :contract => <Paper/>
        :follow => <Follow/>
        :compare => <Compare/>
        :review => <ReviewList/>
        :all_links => <AllLinks/>
      }
    </tabs.Panel>
  </div>
}
