// Packs unit directions, rotations and lists of proportions into integer codes of a chosen width,
// and whole lists of them into bytes.

pub module

import ./codecs/direction
import ./codecs/problems
import ./codecs/proportion
import ./codecs/report
import ./codecs/rotation
import ./codecs/budget
import ./packs/directions
import ./packs/header
import ./packs/problems as pack_problems
import ./packs/proportions
import ./packs/rotations

pub type Bits = budget.Bits

pub type DirectionCodec = direction.DirectionCodec
pub type RotationCodec = rotation.RotationCodec
pub type ProportionCodec = proportion.ProportionCodec

pub type DirectionPack = directions.DirectionPack
pub type RotationPack = rotations.RotationPack
pub type ProportionPack = proportions.ProportionPack
pub type PackKind = header.PackKind

pub type Report = report.Report

pub type BadSetup = problems.BadSetup
pub type BadValue = problems.BadValue
pub type BadItem = problems.BadItem
pub type UnusedCode = problems.UnusedCode
pub type BadPack = pack_problems.BadPack
pub type BadIndex = pack_problems.BadIndex
