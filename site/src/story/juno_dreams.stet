// Juno's four dreams.
import ../rules/roles { Role }
import ../rules/script { Dream, Script }

pub const tonight = Script {
  needs: [:overcoat, :rowboat, :radio, :teapot, :wardrobe],
  dreams: [classroom, circus, sawdust, space],
}

const classroom = Dream {
  title: "The Test With One Question",
  setting: "The question is “Well?”",
  backdrop: :classroom,
  roles: [
    Role {
      title: "The Principal",
      part: :judge,
      scale: :huge,
      shape: :tall,
      line: "The * bends down from the ceiling, and waits.",
    },
    Role {
      title: "Theo",
      part: :leaver,
      scale: :medium,
      shape: :round,
      line: "The * is sent out to the corridor, and doesn't look back.",
    },
    Role {
      title: "The Cubbyhole",
      part: :shelter,
      scale: :medium,
      shape: :boxy,
      line: "Juno folds herself into the * with the lost mittens.",
    },
    Role {
      title: "The Hall Pass",
      part: :escape,
      scale: :small,
      shape: :long,
      line: "The * says that it's good for one trip anywhere.",
    },
  ],
}

const circus = Dream {
  title: "The Circus of Fibs",
  setting: "Each act has to be bigger, to cover for the last.",
  backdrop: :circus,
  roles: [
    Role {
      title: "The Ringmaster",
      part: :judge,
      scale: :medium,
      shape: :tall,
      line: "The * announces that Juno will now explain everything.",
    },
    Role {
      title: "The Stilt Walker",
      part: :hero,
      scale: :medium,
      shape: :tall,
      line: "The * strides out along the wire, and holds out a hand.",
    },
    Role {
      title: "The Little White Lie",
      part: :pursuer,
      scale: :small,
      shape: :long,
      line: "The * wriggles after her, and it's growing.",
    },
    Role {
      title: "The Giraffe",
      part: :friend,
      scale: :huge,
      shape: :tall,
      line: "The * leans down to say that it has seen worse.",
    },
  ],
}

const sawdust = Dream {
  title: "The Sawdust Desert",
  setting: "Tiny footprints run all the way to the horizon.",
  backdrop: :sawdust,
  roles: [
    Role {
      title: "The Wheel",
      part: :pursuer,
      scale: :huge,
      shape: :round,
      line: "The * comes squeaking over the dunes.",
    },
    Role {
      title: "The Cardboard Tube",
      part: :shelter,
      scale: :huge,
      shape: :long,
      line: "Juno scurries into the *, where it's cool and dim.",
    },
    Role {
      title: "Biscuit the Hamster",
      part: :leaver,
      scale: :small,
      shape: :round,
      line: "The * stuffs its cheeks, and sets off for a new life.",
    },
    Role {
      title: "The Camel",
      part: :escape,
      scale: :medium,
      shape: :long,
      line: "The * kneels, and says that it knows a shortcut.",
    },
  ],
}

const space = Dream {
  title: "Sent to Outer Space",
  setting: "She's to stay there until she has thought about it.",
  backdrop: :space,
  roles: [
    Role {
      title: "The Faint Signal",
      part: :prize,
      scale: :small,
      shape: :boxy,
      line: "The * tumbles past, whispering her name.",
    },
    Role {
      title: "The Planet That Knows",
      part: :judge,
      scale: :huge,
      shape: :round,
      line: "The * turns slowly round to face her.",
    },
    Role {
      title: "The Rocket Home",
      part: :escape,
      scale: :huge,
      shape: :boxy,
      line: "The * counts down from three, with its door open.",
    },
    Role {
      title: "The Smallest Star",
      part: :friend,
      scale: :small,
      shape: :tall,
      line: "The * says that it'll wait up for her.",
    },
  ],
}
