expect Layout.three_grounds.sites.roomiest() == :lawn
expect Sites { lawn: 4, flowerbed: 12, patio: 8 }.roomiest() == :flowerbed
expect Sites { lawn: 9, flowerbed: 9, patio: 8 }.roomiest() == :flowerbed
expect Sites { lawn: 8, flowerbed: 3, patio: 8 }.roomiest() == :patio
expect Sites { lawn: 1 }.roomiest() == :lawn
