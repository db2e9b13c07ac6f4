// Guesses at whose code a frame is. They only decide what's suggested and what's tucked away.
import ./frames { Frame }
import ./ownership { covers }
import ./traces { Trace }

// No longer prefix is suggested. A module's data: URL may have thousands of slashes in it.
const most_parts = 20

const domains: List<Text> = ["com", "org", "net", "io", "dev", "de", "uk"]

const library_packages: List<Text> = [
  "java", "javax", "jakarta", "jdk", "sun", "com.sun", "kotlin", "kotlinx", "scala", "android",
  "androidx", "com.android", "org.springframework", "org.apache", "org.hibernate", "org.eclipse",
  "org.junit", "org.postgresql", "com.mysql", "com.zaxxer", "com.fasterxml", "com.google",
  "io.netty", "io.grpc", "reactor", "okhttp3", "System", "Microsoft", "Npgsql", "Newtonsoft",
]

const library_folders: List<Text> = [
  "node_modules", "node:", "-packages", "/lib/python", "<frozen ",
]

// `frames` is how many different frames the prefix covers.
pub data Suggestion { key prefix: Text, frames: Int = 0, is_library: Bool = true }

pub fn Suggestion.is_worth_offering(self, marked: [Text]) -> Bool {
  not @is_library and not marked.any(prefix => covers(prefix, @prefix))
}

pub fn is_library(frame: Frame) -> Bool {
  frame.address.is_empty()
    or library_packages.any(package => covers(package, frame.address))
    or library_folders.any(folder => frame.place.contains(folder))
}

// Returns the prefixes that a team might mark, with the likeliest first.
pub fn suggestions(traces: [Trace]) -> List<Suggestion> {
  var all = Map<Text, Suggestion>()
  for frame in different_frames(traces) {
    for prefix in prefixes_of(frame) {
      edit suggestion = all.get_or_insert(prefix, Suggestion { prefix })
      suggestion.frames += 1
      if not is_library(frame) { suggestion.is_library = false }
    }
  }

  // Of two prefixes that cover the same frames, the longer is less likely to cover a stranger's.
  var redundant = Set<Text>()
  for prefix, suggestion in all {
    for shorter in parents(prefix, if prefix.has('/') { "/" } else { "." }) {
      if all.get(shorter)?.frames == suggestion.frames { redundant.add(shorter) }
    }
  }

  all.values()
    .filter(one => not redundant.has(one.prefix))
    .sorted_by(one => (one.is_library, -one.frames))
}

fn different_frames(traces: [Trace]) -> Set<Frame> {
  var frames = Set<Frame>()
  for found in traces {
    for error in found.errors {
      for entry in error.printed {
        if entry is :call(frame) { frames.add(frame) }
      }
    }
  }

  frames
}

// Returns the packages or folders that a frame is in, from the widest to the narrowest. One that's
// in none has only its class or its file.
pub fn prefixes_of(frame: Frame) -> List<Text> {
  if frame.address.is_empty() { return [] }
  is_named = frame.name.starts_with(frame.address)
  home: Str = if is_named { frame.address.cut_last('.').0.trim_suffix(".") } else { frame.address }
  found = parents(home, if is_named { "." } else { "/" })
  if found.is_empty() { [home] } else { found }
}

// A short name for where a frame is from, such as "org.apache", "express" or "asyncio".
pub fn home_of(frame: Frame) -> Text? {
  if not frame.address.starts_with("/") { return prefixes_of(frame).first() }
  frame.address.cut_last('/').0.cut_last('/').1
}

fn parents(address: Str, separator: Str) -> List<Text> {
  // However long an address is, it's only copied a few times.
  claim result.size <= 30

  parts = address.split_text(separator)
  all = List.filled_by(min(parts.size, most_parts + 1), count => parts[..count].join(separator))
  all.filter(prefix => not prefix.is_empty() and not domains.has(prefix))
}
