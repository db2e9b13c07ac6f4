// Python and Node name no packages, so their frames are told apart by their files.

const package_folders: List<Text> = ["node_modules/", "site-packages/", "dist-packages/"]

// An installed package's address starts at its own name, so that "/srv/app" doesn't cover all that
// is in "/srv/app/node_modules".
pub fn address_of(path: Str) -> Text {
  plain = path.trim_prefix("file://").replace("\\", "/")
  for folder in package_folders {
    if plain.cut_last_text(folder).1 is some(inside) { return inside }
  }

  plain
}

expect address_of("file:///srv/app/main.js") == "/srv/app/main.js"
expect address_of("/srv/node_modules/a/node_modules/@b/c/d.js") == "@b/c/d.js"
expect address_of(`C:\venv\site-packages\flask\app.py`) == "flask/app.py"
