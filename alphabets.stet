// Tables of some common alphabets, to use as they are or to copy.

pub module

import ./plainly { Alphabet }

const lower = "abcdefghijklmnopqrstuvwxyz"
const upper = "ABCDEFGHIJKLMNOPQRSTUVWXYZ"
const digits = "0123456789"

pub const all: List<Alphabet> = [
  bold,
  sans_bold,
  italic,
  double_struck,
  circled,
  fullwidth,
  superscript,
  subscript,
  small_capitals,
  upside_down,
]

pub const bold: Alphabet = Alphabet {
  style: "bold",
  fancy: "𝐚𝐛𝐜𝐝𝐞𝐟𝐠𝐡𝐢𝐣𝐤𝐥𝐦𝐧𝐨𝐩𝐪𝐫𝐬𝐭𝐮𝐯𝐰𝐱𝐲𝐳" + "𝐀𝐁𝐂𝐃𝐄𝐅𝐆𝐇𝐈𝐉𝐊𝐋𝐌𝐍𝐎𝐏𝐐𝐑𝐒𝐓𝐔𝐕𝐖𝐗𝐘𝐙" + "𝟎𝟏𝟐𝟑𝟒𝟓𝟔𝟕𝟖𝟗",
  plain: lower + upper + digits,
}

pub const sans_bold: Alphabet = Alphabet {
  style: "bold",
  fancy: "𝗮𝗯𝗰𝗱𝗲𝗳𝗴𝗵𝗶𝗷𝗸𝗹𝗺𝗻𝗼𝗽𝗾𝗿𝘀𝘁𝘂𝘃𝘄𝘅𝘆𝘇" + "𝗔𝗕𝗖𝗗𝗘𝗙𝗚𝗛𝗜𝗝𝗞𝗟𝗠𝗡𝗢𝗣𝗤𝗥𝗦𝗧𝗨𝗩𝗪𝗫𝗬𝗭" + "𝟬𝟭𝟮𝟯𝟰𝟱𝟲𝟳𝟴𝟵",
  plain: lower + upper + digits,
}

pub const italic: Alphabet = Alphabet {
  style: "italic",
  fancy: "𝑎𝑏𝑐𝑑𝑒𝑓𝑔ℎ𝑖𝑗𝑘𝑙𝑚𝑛𝑜𝑝𝑞𝑟𝑠𝑡𝑢𝑣𝑤𝑥𝑦𝑧" + "𝐴𝐵𝐶𝐷𝐸𝐹𝐺𝐻𝐼𝐽𝐾𝐿𝑀𝑁𝑂𝑃𝑄𝑅𝑆𝑇𝑈𝑉𝑊𝑋𝑌𝑍",
  plain: lower + upper,
}

pub const double_struck: Alphabet = Alphabet {
  style: "double-struck",
  fancy: "𝕒𝕓𝕔𝕕𝕖𝕗𝕘𝕙𝕚𝕛𝕜𝕝𝕞𝕟𝕠𝕡𝕢𝕣𝕤𝕥𝕦𝕧𝕨𝕩𝕪𝕫" + "𝔸𝔹ℂ𝔻𝔼𝔽𝔾ℍ𝕀𝕁𝕂𝕃𝕄ℕ𝕆ℙℚℝ𝕊𝕋𝕌𝕍𝕎𝕏𝕐ℤ" + "𝟘𝟙𝟚𝟛𝟜𝟝𝟞𝟟𝟠𝟡",
  plain: lower + upper + digits,
}

pub const circled: Alphabet = Alphabet {
  style: "circled",
  fancy: "ⓐⓑⓒⓓⓔⓕⓖⓗⓘⓙⓚⓛⓜⓝⓞⓟⓠⓡⓢⓣⓤⓥⓦⓧⓨⓩ" + "ⒶⒷⒸⒹⒺⒻⒼⒽⒾⒿⓀⓁⓂⓃⓄⓅⓆⓇⓈⓉⓊⓋⓌⓍⓎⓏ" + "⓪①②③④⑤⑥⑦⑧⑨",
  plain: lower + upper + digits,
}

pub const fullwidth: Alphabet = Alphabet {
  style: "fullwidth",
  fancy: "ａｂｃｄｅｆｇｈｉｊｋｌｍｎｏｐｑｒｓｔｕｖｗｘｙｚ"
    + "ＡＢＣＤＥＦＧＨＩＪＫＬＭＮＯＰＱＲＳＴＵＶＷＸＹＺ"
    + "０１２３４５６７８９"
    + "！？．，：；＇－（）\u{3000}",
  plain: lower + upper + digits + "!?.,:;'-() ",
}

// Unicode has no raised q that fonts can be relied on to draw, so the Greek ᵠ stands in for it.
pub const superscript: Alphabet = Alphabet {
  style: "superscript",
  fancy: "ᵃᵇᶜᵈᵉᶠᵍʰⁱʲᵏˡᵐⁿᵒᵖᵠʳˢᵗᵘᵛʷˣʸᶻ" + "ᴬᴮᴰᴱᴳᴴᴵᴶᴷᴸᴹᴺᴼᴾᴿᵀᵁⱽᵂ" + "⁰¹²³⁴⁵⁶⁷⁸⁹",
  plain: lower + "ABDEGHIJKLMNOPRTUVW" + digits,
}

pub const subscript: Alphabet = Alphabet {
  style: "subscript",
  fancy: "ₐₑₕᵢⱼₖₗₘₙₒₚᵣₛₜᵤᵥₓ" + "₀₁₂₃₄₅₆₇₈₉",
  plain: "aehijklmnoprstuvx" + digits,
}

// Generators often put ғ, ǫ and a plain s where Unicode's own forms are poorly supported.
pub const small_capitals: Alphabet = Alphabet {
  style: "small capitals",
  fancy: "ᴀʙᴄᴅᴇꜰɢʜɪᴊᴋʟᴍɴᴏᴘꞯʀꜱᴛᴜᴠᴡxʏᴢ" + "ғǫs",
  plain: lower + "fqs",
}

// The last letters are other generators' choices. The escapes are Hebrew letters, which would turn
// the line around in an editor.
pub const upside_down: Alphabet = Alphabet {
  style: "upside down",
  fancy: "ɐqɔpǝɟƃɥᴉɾʞlɯuodbɹsʇnʌʍxʎz"
    + "∀ꓭƆᗡƎℲ⅁HIſꓘ⅂WNOԀΌᴚS⊥∩ΛMX⅄Z"
    + "0ƖᄅƐㄣϛ9ㄥ86"
    + "¡¿˙',„‾⅋()[]\{}<>"
    + "ıʃᵷ˥┴\u{5df}\u{5e4}",
  plain: lower + upper + digits + "!?.,'\"_&)(][}\{><" + "ilgLTlG",
  is_flipped: true,
}
