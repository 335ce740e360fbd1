# English in the IPA, with dots between syllables: təˈmɑː.təʊ
vowels iː i ɪ e ɛ æ a ɑː ɑ ɒ ɔː ɔ ʊ uː u ʌ ɜː ɝː ə ɚ ɑ̃ ɔ̃
vowels eɪ aɪ ɔɪ əʊ oʊ aʊ ɪə eə ʊə aɪə aʊə
consonants p b t t̬ d k ɡ ʔ tʃ dʒ f v θ ð s z ʃ ʒ x h r j w
syllabic l m n ŋ l̩ m̩ n̩

similar iː i ɪ j
similar uː u ʊ w
similar ə ɪ
similar ə ʊ
similar ə ʌ ɜː ɝː ɚ
similar e ɛ eɪ eə
similar æ a ɑː ɑ ɑ̃
similar ɑː ɑ ɒ ɔː ɔ ɔ̃
similar əʊ oʊ
similar p b
similar t t̬ d ʔ
similar k ɡ x
similar f v
similar θ ð
similar s z ʃ ʒ
similar t tʃ ʃ
similar d dʒ ʒ
similar l l̩
similar m m̩
similar n n̩ ŋ
