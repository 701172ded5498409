test "text is cut only if it doesn't fit, and capitals need more room" {
  expect fit("abcde", 39) == "abcde"
  expect fit("ABCDE", 39) == "AB…"
}

test "lines break at spaces, or else where they're full" {
  expect wrap("one more please", 60) == ["one more", "please"]
  expect wrap("a 请问我的退款", 60) == ["a", "请问我", "的退款"]
  expect wrap("", 60).is_empty()
}

test "wrapped lines fit, and lose only spaces" (text: Text) {
  lines = wrap(text, 60)
  expect lines.all(line => width(line) <= 60)
  expect lines.join("").replace(" ", "") == text.words().list().join("")
}

// Chromium's widths for 13px Liberation Sans, which stands in for Helvetica and Arial, rounded up.
const measured: List<(Int, Text)> = [
  (3, "'ijlįĵĺļłΐίιϊіј‘’‚‛"),
  (4, " !,./:;I[\\]ft|¦·ÌÍÎÏìíîïĨĩĪīĬĭĮİıľţŧ·ΙΪІЇї"),
  (5, "\"()-`r\{}¡¨ª²³´¸¹ºŀŕŗřťΊгѓ“”„•"),
  (6, "*°ĳέεζξτзктќ"),
  (7, "J^cksvxyz¶çýÿćĉċčĴķĸśŝşšŷźżžγκλνςχЈвсухчьэєѕў↑↓"),
  (8, "#$+0123456789<=>?FLTZ_abdeghnopqu~¢£¤¥§«¬¯±µ»¿×ßàáâãäåèéêëðñòóôõö÷øùúûüþāăąďđēĕė"),
  (8, "ęěĝğġģĥħĹĻĽĿŁńņňŉŋōŏőŢŤŦũūŭůűųŹŻŽΓΖΤάήΰαβδηθμορυϋόύЃЌГЗКТабдеийлнопрцяѐёђћѝџ–€"),
  (9, "&ABEKPSVXYÀÁÂÃÄÅÈÉÊËÝÞĀĂĄĒĔĖĘĚĶŚŜŞŠŶŸΆΑΒΔΕΚΛΞΡΣΥΧΫπσφЀЁЅЎАБВДЕЛРУХЧЬжмъ"),
  (10, "CDHNRUw©®ÇÐÑÙÚÛÜĆĈĊČĎĐĤĦĲŃŅŇŊŔŖŘŨŪŬŮŰŲŵΏΗΝΠΩψЄЍЏИЙНПСФЦЭЯыю"),
  (11, "GMOQm¼½¾ÒÓÔÕÖØĜĞĠĢŌŎŐΈΉΘΜΟΦΨωώМОЪфшщњ"),
  (12, "%æΎЂЋШЫљ"),
  (13, "WÆŒœŴЖЩ—―…™←→"),
  (14, "@ЉЊЮ№"),
]

test "no letter is wider in a browser than its estimate" {
  for (pixels, letters) in measured {
    expect letters.char_list().filter(letter => width("{letter}") < pixels) == []
  }
}
