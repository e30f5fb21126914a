// Simulated flash storage in which the device chooses each block's address, and reports later
// moves, so that the host keeps the only large map.

pub module

import ./device
import ./flash
import ./forwarding
import ./leveler
import ./name
import ./volume

// The device, and how it's set up.
pub type Device = device.Device
pub type Root = device.Root
pub type Geometry = flash.Geometry
pub type Count = flash.Count
pub type Endurance = flash.Endurance
pub type ForwardingLimit = forwarding.ForwardingLimit
pub type WearGap = leveler.WearGap

// What it tells its host.
pub type Name = name.Name
pub type Notice = forwarding.Notice
pub type Cleaning = device.Cleaning
pub type Counts = device.Counts
pub type Usage = device.Usage
pub type TooSmall = device.TooSmall
pub type WriteError = device.WriteError
pub type CleanError = device.CleanError
pub type NotOldest = device.NotOldest

// The host layer.
pub type Volume = volume.Volume
pub type VolumeError = volume.VolumeError
pub type DeviceRefused = volume.DeviceRefused
pub type CloseRefused = volume.CloseRefused

// What a name refers to, in the device's claims.
pub type Block = device.Block
