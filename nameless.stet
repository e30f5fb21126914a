// Simulated flash storage in which the device chooses each block's address, and reports later
// moves, so that the host keeps the only large map.

pub module

import ./device
import ./flash
import ./name

pub type Endurance = flash.Endurance

pub type Count = flash.Count

pub type Device = device.Device
pub type Geometry = flash.Geometry
pub type Name = name.Name
pub type WriteError = device.WriteError
