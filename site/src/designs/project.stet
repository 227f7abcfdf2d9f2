// What the player is working on.
import ./design { Design, Number, numbered }

// The free panel has no design, and no score.
pub type Project = numbered(Number) | free

// This is how a project is written in an address, and in what's saved.
pub fn Project.slug(self) -> Text {
  match self {
    :numbered(number) => "{number}"
    :free => "free"
  }
}

pub fn Project.from_slug(slug: Str) -> Project? {
  if slug == "free" { return Project.free }
  Project.numbered(try Number.of(try slug.to_int()))
}

pub fn Project.design(self) -> Design? {
  if self is :numbered(number) { numbered(number) } else { none }
}

pub proof fn slug_reads_back(project: Project) {
  claim Project.from_slug(project.slug()) == project
}
