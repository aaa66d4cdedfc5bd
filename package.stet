stet 56 sha384:658c0ceddce032c2ec93ad0d6c2df790ca35b82e3f3ce2910de0543e517042ed50e513aa28f6096ac7d51be6bb79e9c1

// The sites that the page may load from or send to. It checks each address against this as it runs (stet doc NEEDS, Pages).
limits site
  may connect to self

  // The screens change the course through changes.stet, so that the drafts' claims cover them.
  only site/src/catching_up may use site/src/planner.show
  only site/src/catching_up, site/src/changes, site/src/undoing may use site/src/planner.show_and_save
  only site/src/catching_up, site/src/planner may use site/src/saving.save
  only site/src/changes may use site/src/undoing.record
  only site/src/catching_up may use site/src/undoing.forget_all
  only site/src/saving may use site/src/catching_up.follow_other_tab

ui site/
