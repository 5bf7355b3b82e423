// What the child has drawn. How it's attached isn't kept here, since that follows from the rest.
import json { Json }
import ./routine { Frame }
import ./stroke { Stroke }

pub data Mark { frame: Frame, stroke: Stroke }

pub Mark is Json
