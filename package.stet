stet 56 sha384:658c0ceddce032c2ec93ad0d6c2df790ca35b82e3f3ce2910de0543e517042ed50e513aa28f6096ac7d51be6bb79e9c1

// The sites that the page may load from or send to. It checks each address against this as it runs (stet doc NEEDS, Pages).
limits site
  may connect to self

  // Every change is saved through document.stet, which catches up with other tabs first.
  only site/src/state/document may use site/src/state/stored.save, site/src/state/stored.step, site/src/state/stored.read_again

ui site/
