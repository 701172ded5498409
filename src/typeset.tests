test "text is cut only if it doesn't fit, and capitals need more room" {
  expect fit("abcde", 39) == "abcde"
  expect fit("ABCDE", 39) == "AB…"
}

test "lines break at spaces, or else where they're full" {
  expect wrap("one more please", 60) == ["one more", "please"]
  expect wrap("a 请问我的退款", 60) == ["a", "请问我", "的退款"]
  expect wrap("", 60).is_empty()
}

test "wrapped lines fit, and lose only spaces" (text: Text) {
  lines = wrap(text, 60)
  expect lines.all(line => width(line) <= 60)
  expect lines.join("").replace(" ", "") == text.words().list().join("")
}

// Chromium's widths for 13px Liberation Sans, which stands in for Helvetica and Arial, rounded up.
const measured: List<(Int, Text)> = [
  (3, "'ijlįĵĺļłΐίιϊіј‘’‚‛"),
  (4, " !,./:;I[\\]ft|¦·ÌÍÎÏìíîïĨĩĪīĬĭĮİıľţŧ·ΙΪІЇї"),
  (5, "\"()-`r\{}¡¨ª²³´¸¹ºŀŕŗřťΊгѓ“”„•"),
  (6, "*°ĳέεζξτзктќ"),
  (7, "J^cksvxyz¶çýÿćĉċčĴķĸśŝşšŷźżžγκλνςχЈвсухчьэєѕў↑↓"),
  (8, "#$+0123456789<=>?FLTZ_abdeghnopqu~¢£¤¥§«¬¯±µ»¿×ßàáâãäåèéêëðñòóôõö÷øùúûüþāăąďđēĕė"),
  (8, "ęěĝğġģĥħĹĻĽĿŁńņňŉŋōŏőŢŤŦũūŭůűųŹŻŽΓΖΤάήΰαβδηθμορυϋόύЃЌГЗКТабдеийлнопрцяѐёђћѝџ–€"),
  (9, "&ABEKPSVXYÀÁÂÃÄÅÈÉÊËÝÞĀĂĄĒĔĖĘĚĶŚŜŞŠŶŸΆΑΒΔΕΚΛΞΡΣΥΧΫπσφЀЁЅЎАБВДЕЛРУХЧЬжмъ"),
  (10, "CDHNRUw©®ÇÐÑÙÚÛÜĆĈĊČĎĐĤĦĲŃŅŇŊŔŖŘŨŪŬŮŰŲŵΏΗΝΠΩψЄЍЏИЙНПСФЦЭЯыю"),
  (11, "GMOQm¼½¾ÒÓÔÕÖØĜĞĠĢŌŎŐΈΉΘΜΟΦΨωώМОЪфшщњ"),
  (12, "%æΎЂЋШЫљ"),
  (13, "WÆŒœŴЖЩ—―…™←→"),
  (14, "@ЉЊЮ№"),
]

// The widest of the other letters and signs up to U+FFFF, for which Chromium may fall back on
// DejaVu Sans.
const measured_others: List<(Int, Text)> = [
  (12, "ƠƯǽɶʩͲϠϺѦѰѱѹҗҠҥҧҨӂӍӝӸԃԅԖԗԡԣԹԽԾ\u{6a9}\u{6ab}\u{6af}\u{6b0}\u{6b1}\u{6b2}\u{6b3}"),
  (12, "\u{6b4}"),
  (13, "ƕƜƢǊǋǢǣǼȸȹɯɰɱϢѠѤѸѺѾҴҼҾӔӕԄԉԋԕԙԜախպտփ\u{60a}\u{628}\u{62a}\u{62b}\u{637}\u{638}"),
  (13, "\u{66e}\u{679}\u{67a}\u{67b}\u{67c}\u{67d}\u{67e}\u{67f}\u{680}\u{69f}\u{7d8}"),
  (14, "ʣʤʥѩѬѽҤԂԈԘ\u{641}\u{6a1}\u{6a2}\u{6a3}\u{6a4}\u{6a5}\u{6a6}\u{6aa}"),
  (15, "ǶҖҦӁӜԊԠԢᐫᐮᓦᓨᔝᔞᔟᔠᔡᔢᔣᔤᚄᚉᚓᚙἪἫὊὋὪὫᾚᾛᾪᾫ₧℃ⅦⅫ⌤⌥⌧⎇◯⚣⬤ⱲꙔꜶ"),
  (16, "ǆǳѨѼԔ\u{633}\u{634}\u{635}\u{636}\u{69a}\u{69b}\u{69c}\u{69d}\u{69e}ᚎᚘ℻ⅷ⚤⟴ꙌꙦꜴꟿﬓﬔ"),
  (16, "ﬕﬖ\u{feb1}\u{feb5}\u{feb9}\u{feba}\u{febd}\u{febe}"),
  (17, "ǅǲᖎᖏᖐᖓᖔ₯ↀↂ⏭⏮⏯⏱⏲⏸⏹⏺Ⓜ☎☏☝⛈⛏⛑⛓⛩⛰⛱⛴⛷⛸⛹✌✍⟚⟛Ꜳ\u{feb2}\u{feb6}"),
  (18, "ᙰᙳᙴᚅᚊᚏᚔ⅒Ⅷ⨌ꙬꚘꝎ"),
  (19, "ǄǱ⋘⋙⌦⌨⌫⎲⎳⟝⟞⟵⟶⟷⟸⟹⟺⟻⟼⟽⟾⟿⬳"),
  (20, "ﬗ"),
  (22, "ᙱᙲᙵᙶ"),
  (23, "‱"),
]

test "no letter is wider in a browser than its estimate" {
  for (pixels, letters) in measured + measured_others {
    expect letters.char_list().filter(letter => width("{letter}") < pixels) == []
  }
}
