// Runs the real server on a simulated network, disk and clock, either afresh or on old data.
import server/scenarios { power_loss, start }
import ./clients
import ./main

pub fn with_server(scene: fn()) {
  scenarios.run(main.main, settings: ["MANAGER_TOKENS=maja:{clients.manager_token}"], scene)
}

pub fn with_data(files: [(Str, [u8])], scene: fn()) {
  settings: List<Text> = ["MANAGER_TOKENS=maja:{clients.manager_token}", "DATA=."]
  scenarios.run(main.main, settings: settings, files: files, scene)
}

// Whatever the server hadn't synced to its disk is lost.
pub fn restart_after_power_loss() {
  power_loss()
  start([])
}

// The first version of the server saved these files. They have the supplier alder, the piles north
// and east (drawn from the top) and south (from the bottom), and these tickets:
//   D0  1970-01-01  1,000 kg of pine to east
//   D1  December 1  1,000 kg of pine to north
//   D2  0001-01-01  1,000 kg of pine to east
//   W1  December 3  200 kg from east to the mill
//   T1  December 5  300 kg from north to south
//   X1  December 7  100 kg written off from south
//   D3  December 9  100 kg of pine to north
pub const first_data: [(Str, [u8])] = embed "../test/old_data/version_1/"

// The first version began these files, and the second went on with them. They have the supplier
// alder, and the piles north and east (drawn from the top) and south and west (from the bottom).
// The tickets are from December, and are listed in the order of posting. By the first version:
//   E1  1st  1,000 kg of pine to east, with a result of 45%
//   EW  2nd  100 kg from east to the mill
//   E2  2nd  500 kg of birch to east
//   F1  1st  1,000 kg of pine to west
//   F2  2nd  300 kg of birch to west
//   FW  2nd  100 kg from west to the mill
// By the second:
//   A   1st  500 kg of pine to north, with a result of 40%
//   B   2nd  500 kg of birch to north
//   C   3rd  5 kg of spruce to north
//   S1  5th  10 kg of aspen to south
//   T1  5th  1 kg from north to south
//   S2  5th  10 kg of aspen to south
//   T2  5th  10 kg from north to south
//   W2  6th  100 kg from north to the mill, after which north was set to draw from the bottom
//   W1  6th  100 kg from north to the mill
//   W3  7th  600 kg from east to the mill
pub const second_data: [(Str, [u8])] = embed "../test/old_data/version_2/"

// The third version saved these. They have the supplier alder, the pile north (drawn from the top),
// and these tickets from December:
//   A  1st  1,000 kg of pine to north, with a result of 40%
//   V  2nd  1,000 kg of pine to north, and then voided
//   B  3rd  1,000 kg of pine to north, and then corrected to 2,000 kg
//   W  5th  500 kg from north to the mill
pub const third_data: [(Str, [u8])] = embed "../test/old_data/version_3/"

// The fourth version saved these. They have the supplier alder, the pile north (drawn from the
// top), a key for the laboratory, and these tickets from December, by a scale whose key was then
// revoked:
//   A  1st  1,000 kg of pine to north, agreed at 45%, and then with a result of 40%
//   B  2nd  1,000 kg of birch to north, agreed at 45%
//   W  3rd  500 kg from north to the mill, and then corrected to 600 kg
//   X  4th  100 kg written off from the top of north, and then corrected to the bottom
pub const fourth_data: [(Str, [u8])] = embed "../test/old_data/version_4/"

// The fifth version saved these. They have the supplier alder, the pile north (drawn from the top),
// and these tickets from December, by a scale whose key was then revoked:
//   A  1st  1,000 kg of pine to north, agreed at 45% that was taken back, and with a result of 40%
//   B  2nd  1,000 kg of pine to north, with a result of 42% that was taken back, and agreed at 44%
//   C  3rd  1,000 kg of pine to north
//   W  4th  600 kg from north to the mill, and then corrected to the bottom
//   R  5th  5,000 kg from north to the mill, which was refused
pub const fifth_data: [(Str, [u8])] = embed "../test/old_data/version_5/"
