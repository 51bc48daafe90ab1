// The seven quarrels: how each is composed, and what the two of them say.
import ./composer { Recipe }

// `tempo` is in beats a minute.
pub data Scene {
  title: Text,
  tempo: Int,
  recipe: Recipe,
  complaint: Text,
  retort: Text,
  confession: Text,
  reply: Text,
}

pub const scenes: List<Scene> = [
  Scene {
    title: "The Last Reed",
    tempo: 60,
    recipe: Recipe { key: :c_major, meter: :march, phrases: 2, holds: 2, is_gentle: true },
    complaint: "Yes, I took the last reed, but only be—",
    retort: "I knew it! You always take the last one!",
    confession: "…because I was soaking it for you.",
    reply: "Oh. It’s a very nice reed.",
  },
  Scene {
    title: "Who Leads",
    tempo: 68,
    recipe: Recipe { key: :f_major, meter: :waltz, phrases: 2, holds: 3, is_gentle: true },
    complaint: "The trouble with waltzing with you is—",
    retort: "With me? You’re four feet of plumbing!",
    confession: "…is that the music has to stop.",
    reply: "Then take the repeat, you old fool.",
  },
  Scene {
    title: "That Oboe",
    tempo: 72,
    recipe: Recipe {
      key: :a_minor,
      meter: :march,
      phrases: 3,
      holds: 3,
      long_holds: 1,
      is_gentle: true,
    },
    complaint: "I only met the oboe so that I could—",
    retort: "Oh, everybody tunes to the oboe!",
    confession: "…could plan your surprise party.",
    reply: "I shall act surprised.",
  },
  Scene {
    title: "The Shortcut",
    tempo: 78,
    recipe: Recipe { key: :g_major, meter: :march, phrases: 4, holds: 4, long_holds: 1 },
    complaint: "If we had turned left at the coda, we—",
    retort: "Just ask the conductor for directions!",
    confession: "…we’d have missed this lovely view.",
    reply: "Let’s stay lost for a few more bars.",
  },
  Scene {
    title: "Your Mother",
    tempo: 84,
    recipe: Recipe { key: :g_minor, meter: :waltz, phrases: 3, holds: 5, long_holds: 1 },
    complaint: "Mother thinks your high notes are—",
    retort: "Your mother is a contrabassoon!",
    confession: "…are the best thing in the orchestra.",
    reply: "I’ve always admired her depth.",
  },
  Scene {
    title: "The Solo",
    tempo: 90,
    recipe: Recipe { key: :d_minor, meter: :march, phrases: 5, holds: 6, long_holds: 2 },
    complaint: "They offered me the solo, and I said—",
    retort: "Forty bars of rest, I get. Forty!",
    confession: "…I said it ought to be a duet.",
    reply: "There’s something in my tone hole.",
  },
  Scene {
    title: "The Last Word",
    tempo: 98,
    recipe: Recipe { key: :b_flat_major, meter: :waltz, phrases: 4, holds: 7, long_holds: 3 },
    complaint: "For thirty years I’ve been trying to say—",
    retort: "And have I ever once interrupted?",
    confession: "…to say that I love you.",
    reply: "Go on. I’m listening.",
  },
]
