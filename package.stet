stet 56 sha384:658c0ceddce032c2ec93ad0d6c2df790ca35b82e3f3ce2910de0543e517042ed50e513aa28f6096ac7d51be6bb79e9c1

// A trace may have secrets in it. So nothing is sent, and only the team's prefixes are saved.
limits site
  may connect to self
  nobody may use Http, Nav, Dom.load, Dom.link
  only site/src/team.stet may use Storage
  // This lets unchecked text into an attribute, so the list gives its table no pasted text.
  only deps/extra.data_table may use markup.attribute_text

ui site/
