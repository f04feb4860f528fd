// The choices that decide how a drawing is etched, and that aren't part of the drawing.
import ./depth_steps { DepthStep }
import ./sampling { Detail }

pub data Settings { detail: Detail, step: DepthStep }

pub fn Settings.new(detail: Detail, step: DepthStep) -> Settings { Settings { detail, step } }
