RDC1ç§Fþ*~þ·
oÜÿþàx­5tÖÿ¨]Ééáf» VNZÏ®ý54gµœ,ëÒ!ÖÏ”&—›åß,þÊèo~bFJ3Ïªuƒ°¯Šš¤~M†WK`ŒÇÀñOz3é¼~²
é"WÄFé½=oof¾qŒ¯7ñr6Üâ&¡fÑ£+úÚ[xOÖ‚”E’Ë7Q`–]§Tsž<#á§£’¶:ÑT³ÀwÛÉä%êoÂÖ®µ	„³xU!ch‘:Ø¸Ì@½ƒ„ËTþD6jeüÑ-s5Ù»;NâÙ1ñ°!¯’„Ú@Ú˜é~½ã4IÕì`—kÜ«õ5ÓJò£Ð‚û/
6)kn"Ó•ç`ºÁ*ö¹%“ŸüÐÙï&cƒ)ü*š#ÿßÌÞAí¹NnglT±Dñ¿