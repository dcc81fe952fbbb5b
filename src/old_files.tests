// EEPROM files that earlier programs wrote. src/memory.stet says how the versions differ.
import codec

fn both_copies(lines: [Text]) -> List<u8> {
  block = codec.from_hex(lines.join("")) else panic("this isn't hex")
  block + block
}

// A full history, the spare image, no power cycles left, and a server that's still dead.
pub fn version_1_in_trouble() -> List<u8> {
  both_copies([
    "013e008288a3010034d002008cee0200a8f3020053d00200abee0200c7f30200130004000c00190000000000",
    "28a2010028d7580247a201000bd70000830e000045e07800931c000026e078000b1d000027e07800731e0000",
    "04e03c009f2a000027504200152d000028505802342d00000b500000aa2f0000295058021531000004e03c00",
    "e648000027d758026d4b000028d758028c4b00000bd70000134e00002ad758028950000028505802a8500000",
    "0b5000001e53000029505802a55500002dd75802b47e010028d7ffffd37e01000bd700005a8101002ad75802",
    "d08301002d5058020c9d01002850941b2b9d01000b500000a19f010029505802247f04b0",
  ])
}

// From `1m reboot; 1h trip; 2h shutdown; 3h end`.
pub fn version_1_shut_down() -> List<u8> {
  both_copies([
    "01000305302a00000000000000000000000000000000000000000000ae5f0100130004000c00190000000000",
    "0000000000000100b301000003e03d002e0e00000ce00000960f000004e03c00201c00000ef8000000000000",
    "0000000000000000000000000000000000000000000000000000000000000000000000000000000000000000",
    "0000000000000000000000000000000000000000000000000000000000000000000000000000000000000000",
    "0000000000000000000000000000000000000000000000000000000000000000000000000000000000000000",
    "00000000000000000000000000000000000000000000000000000000000000007ae4b3e6",
  ])
}

// From before the board finished shutdowns:
// `1h trip; 2h loop main halting; 2h break main kernel; 2h shutdown; 5h end`.
pub fn early_version_2_came_back() -> List<u8> {
  both_copies([
    "02000505504600000000000000000000000000000000000000000000ae5f0100130004000c00190000000000",
    "00000000000001002e0e00000ce00000960f000004e03c00201c00000ef80000281c00001101000000000000",
    "0000000000000000000000000000000000000000000000000000000000000000000000000000000000000000",
    "0000000000000000000000000000000000000000000000000000000000000000000000000000000001006801",
    "00002e0e00000ce0000068010000000000010001000000000000000000000000000000000000000000000000",
    "00000000000000000000000000000000000000000000000000000000000000004fa5fee7",
  ])
}
