// Python and Node name no packages, so their frames are told apart by their files.

const package_folders: List<Text> = ["node_modules/", "site-packages/", "dist-packages/"]

// An installed package's address starts at its own name, so that "/srv/app" doesn't cover all that
// is in "/srv/app/node_modules".
pub fn address_of(path: Str) -> Text {
  plain = plain_path(path)
  for folder in package_folders {
    if plain.cut_last_text(folder).1 is some(inside) { return inside }
  }

  plain
}

// Spells a path in one way, whether it's Windows's or a URL such as "file:///C:/my%20shop".
pub fn plain_path(path: Str) -> Text {
  encoded = path.strip_prefix("file://") else return path.replace("\\", "/")
  local = if encoded.bytes is ['/', _, ':', ..] { encoded.trim_prefix("/") } else { encoded }
  local.percent_decode_lenient().utf8_lossy().replace("\\", "/")
}

expect address_of("file:///srv/app/main.js") == "/srv/app/main.js"
expect address_of("/srv/node_modules/a/node_modules/@b/c/d.js") == "@b/c/d.js"
expect address_of(`C:\venv\site-packages\flask\app.py`) == "flask/app.py"
