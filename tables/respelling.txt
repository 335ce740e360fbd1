# An American respelling, with hyphens between syllables: tə-ˈmā-(ˌ)tō
break -
vowels ə ᵊ a ā ä au̇ e ē i ī ō ȯ ȯi ü u̇
consonants b ch d f g h j k ŋ p r s sh t th t͟h v w y z zh
syllabic l m n

similar ə ᵊ i
similar ē i y
similar ü u̇ w
similar a ä
similar ä ȯ ō
similar e ā
similar p b
similar t d
similar k g
similar f v
similar th t͟h
similar s z sh zh
similar t ch sh
similar d j zh
similar n ŋ
