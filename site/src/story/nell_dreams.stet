// Nell's four dreams.
import ../rules/roles { Role }
import ../rules/script { Dream, Script }

pub const tonight = Script {
  needs: [:teapot, :trumpet, :rowboat],
  dreams: [office, flood, pencils, bridge],
}

const office = Dream {
  title: "The Meeting That Never Ends",
  setting: "It has been five to nine for several years.",
  backdrop: :office,
  roles: [
    Role {
      title: "The Boss",
      part: :judge,
      scale: :huge,
      shape: :boxy,
      line: "The * clears its throat, and asks who Nell is again.",
    },
    Role {
      title: "The Fire Escape",
      part: :escape,
      scale: :medium,
      shape: :long,
      line: "The * waits by the window with its engine running.",
    },
    Role {
      title: "The Desk",
      part: :shelter,
      scale: :medium,
      shape: :boxy,
      line: "Nell crawls under the * to finish her sentence.",
    },
    Role {
      title: "Her Own Name",
      part: :prize,
      scale: :small,
      shape: :boxy,
      line: "Her name is written on the *, which is drifting to the ceiling.",
    },
  ],
}

const flood = Dream {
  title: "High Tide on Main Street",
  setting: "The sea has come in to do some shopping.",
  backdrop: :flood,
  roles: [
    Role {
      title: "The Last Dry Spot",
      part: :shelter,
      scale: :small,
      shape: :round,
      line: "Nell curls up inside the *, out of the wet.",
    },
    Role {
      title: "The Great Eel",
      part: :pursuer,
      scale: :huge,
      shape: :long,
      line: "The * slides between the rooftops, looking for ankles.",
    },
    Role {
      title: "The Admiral",
      part: :hero,
      scale: :huge,
      shape: :tall,
      line: "The * wades ahead and bellows, “This way!”",
    },
    Role {
      title: "The Last Bus",
      part: :leaver,
      scale: :medium,
      shape: :boxy,
      line: "The * floats off on time, without her.",
    },
  ],
}

const pencils = Dream {
  title: "The Forest of Pencils",
  setting: "Every path here is one that she drew and thought better of.",
  backdrop: :pencils,
  roles: [
    Role {
      title: "The Eraser",
      part: :pursuer,
      scale: :medium,
      shape: :round,
      line: "The * comes through the trees, rubbing out the path.",
    },
    Role {
      title: "The Paper Plane",
      part: :escape,
      scale: :small,
      shape: :long,
      line: "The * swoops low enough to jump on.",
    },
    Role {
      title: "The Hollow Tree",
      part: :shelter,
      scale: :huge,
      shape: :tall,
      line: "There's a little door in the *, just her size.",
    },
    Role {
      title: "Nell, Aged Six",
      part: :leaver,
      scale: :small,
      shape: :tall,
      line: "The * skips away with the good crayons.",
    },
  ],
}

const bridge = Dream {
  title: "Half a Bridge",
  setting: "It's her own design, and it stops in the middle of the sky.",
  backdrop: :bridge,
  roles: [
    Role {
      title: "The Other Half",
      part: :prize,
      scale: :huge,
      shape: :long,
      line: "The * hangs just beyond the last rivet.",
    },
    Role {
      title: "The Toll Collector",
      part: :judge,
      scale: :medium,
      shape: :tall,
      line: "The * wants to see proof that she had the idea.",
    },
    Role {
      title: "The Balloon",
      part: :escape,
      scale: :huge,
      shape: :round,
      line: "The * tugs at its rope, ready to cross.",
    },
    Role {
      title: "The Old Riveter",
      part: :friend,
      scale: :medium,
      shape: :tall,
      line: "The * taps a girder and says, “Good work, this.”",
    },
  ],
}
