# Bilingual public notice form

A terminal form that makes Welsh and English road closure notices from one set of facts.
