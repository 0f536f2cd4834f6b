// Packs unit directions, rotations and lists of proportions into integer codes of a chosen width.

pub module

import ./codecs/direction
import ./codecs/problems
import ./codecs/proportion
import ./codecs/report
import ./codecs/rotation
import ./codecs/budget

pub type Bits = budget.Bits

pub type DirectionCodec = direction.DirectionCodec
pub type RotationCodec = rotation.RotationCodec
pub type ProportionCodec = proportion.ProportionCodec

pub type Report = report.Report

pub type BadSetup = problems.BadSetup
pub type BadValue = problems.BadValue
pub type BadItem = problems.BadItem
pub type UnusedCode = problems.UnusedCode
