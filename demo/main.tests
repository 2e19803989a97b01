import system { FakeLog, FakeStdout }

test "the demo cleans its posts, and spares the formula" {
  var stdout = FakeStdout.new()
  code = with Console = edit stdout, Log = FakeLog.new() { main() }
  expect code == 0
  expect stdout.out.utf8_lossy().lines() == [
    "Big news: we are hiring",
    "  bold: Big news (was 𝐁𝐢𝐠 𝐧𝐞𝐰𝐬)",
    "  small capitals: we are hiring (was ᴡᴇ ᴀʀᴇ ʜɪʀɪɴɢ)",
    "SALE today, don't miss out!",
    "  squared: SALE (was 🅂 🄰 🄻 🄴)",
    "  upside down: don't miss out! (was ¡ʇno ssᴉɯ ʇ,uop)",
    "Remember that 𝐸 = 𝑚𝑐², and 10³ isn't 103. Привет!",
    "  italic: Remember (was 𝑅𝑒𝑚𝑒𝑚𝑏𝑒𝑟)",
    "★new★ love songs",
    "  circled: new (was ⓝ★ⓔ★ⓦ)",
    "  small capitals: love (was ʟ♥ᴏ♥ᴠ♥ᴇ)",
    "Sale: fifty thirty",
    "  bold: Sale (was 𝐒̲𝐚̲𝐥̲𝐞̲)",
    "  underline: Sale",
    "  strikethrough: fifty",
  ]
}
