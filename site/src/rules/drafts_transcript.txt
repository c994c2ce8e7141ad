== june_1, on 2003-02-14, to key 180
June,

About your faucet. There has been nothing wrong with it since 1974. I put the old washer back every time, so you would have to call.

I have loved you for twenty-nine years.
== june_2, on 2003-03-27, to key 335
June,

About your faucet. It is old, and you could do better.

I have loved your pie for twenty-nine years.
== june_3, on 2003-05-26, to key 474
June,

About your faucet. It is old, but there is life in it.

I have loved you for twenty-nine years. Come out on the boat with me on September 20. I will make the sandwiches, for once.
== june_4, on 2003-06-18, to key 708
June,

About your faucet. It is old and not worth the trouble. Get a man from Dayton. I am too busy to keep coming by.
== june_5, on 2003-09-26, to key 942
June,

About your faucet. I put in a new washer on Tuesday. It will hold now, so you won't need to call anybody.

Your hand was very warm. What I have been meaning to
== teo_1, on 2003-01-31, to key 184
Teo,

Your last check is under the coffee can.

You made a bad joint on January 15 and it cost a woman her piano. I can't keep a man I have to check behind.

Bring back my good wrench.
== teo_2, on 2003-03-14, to key 399
Teo,

Your last check is under the coffee can.

I have counted three times. The joint that let go was mine. I gave them your name before I had even looked.

Bring back my good wrench.
== teo_3, on 2003-04-09, to key 607
Teo,

Your last check is under the coffee can.

No joint holds in a hall with no heat. Walt Brandvold let the oil run dry. Tell anybody you like.

Bring back my good wrench.
== teo_4, on 2003-05-01, to key 779
Teo,

Your last check is under the coffee can.

Pipes freeze. It was nobody's fault. You never know how a person is living.

Bring back my good wrench.
== teo_5, on 2003-07-23, to key 938
Teo,

Your last check is under the coffee can.

Pipes freeze. It was nobody's fault. You never know how a person is living.

Keep the wrench. You have better hands than I ever had. The van is yours. It pulls left. What I ought to have said at that meeting is
== pym_1, on 2003-01-29, to key 152
Dear Mrs. Pym,

I am sorry about your mother's piano.

You asked on January 28 to have a name in writing. The boy did the work, and the boy is to blame.
== pym_2, on 2003-03-19, to key 300
Dear Mrs. Pym,

I am sorry about your mother's piano.

You asked on January 28 to have a name in writing. A year is a long time at his age. The joint that let go was mine. Do what you like about it.
== pym_3, on 2003-04-16, to key 492
Dear Mrs. Pym,

I am sorry about your mother's piano.

You asked on January 28 to have a name in writing. Without admitting liability, I suggest you ask your treasurer. Walt Brandvold let the oil run dry.
== pym_4, on 2003-05-21, to key 733
Dear Mrs. Pym,

I am sorry about your mother's piano.

You asked on January 28 to have a name in writing. You can't play a name.

I used to park under your window to hear you play. I told people it was for the shade. It is a very quiet street now.
== pym_5, on 2003-08-17, to key 857
Dear Mrs. Pym,

I am sorry about your mother's piano.

You asked on January 28 to have a name in writing. You can't play a name.

I used to park under your window to hear you play. I told people it was for the shade. It is a very quiet street now.

And it was NOT the Rotary. I sold my boat to buy that piano. The low F sticks. If you felt like it, the slow one that goes
== walt_1, on 2003-02-06, to key 155
Walt,

You have not looked me in the eye since January 26. If it's about the pegging, all right. I have cheated at cribbage since 1988.

Thursday as usual?
== walt_2, on 2003-04-08, to key 354
Walt,

You have not looked me in the eye since January 26. Now I know why. You took the Grange's oil money and let that hall freeze. I mean to have you charged.
== walt_3, on 2003-05-08, to key 464
Walt,

You have not looked me in the eye since January 26. Now I know why. You took the Grange's oil money and let that hall freeze. It went to keep Irene at Maple Court. You old fool, I would have held the ladder.
== walt_4, on 2003-06-26, to key 609
Walt,

You have not looked me in the eye since January 26. Now I know why. You took the Grange's oil money and let that hall freeze. It went to keep Irene at Maple Court. You old fool, I would have held the ladder.

I have been asked what I owe. The joint that let go was mine. The cold was yours. We have both let a boy carry it. Go and show Teo this letter.
== walt_5, on 2003-09-04, to key 1031
Walt,

You have not looked me in the eye since January 26. Never mind why. You have had enough.

I have paid back what you owed the Grange. Eat something.

Thursday, if I am still
== rao_1, on 2003-02-17, to key 145
Dear Dr. Rao,

You can stop phoning. I went on February 11 and the scan came back clean.

Drain your water heater twice a year. Nobody ever does.
== rao_2, on 2003-06-11, to key 339
Dear Dr. Rao,

Coffee, you said, on January 21. You cost me five months. If I guessed at a gas leak like that they would put me in jail.

Drain your water heater twice a year. Nobody ever does.
== rao_3, on 2003-07-08, to key 672
Dear Dr. Rao,

Put that chart away and go to bed. Nothing you said could have got me into that machine.

On February 11 I drove as far as the diner. I skipped the scan to sit with June. I was frightened, and that is where I go.

Drain your water heater twice a year. Nobody ever does.
== rao_4, on 2003-08-21, to key 966
Dear Dr. Rao,

No complaints about the service.

Drain your water heater twice a year. Nobody ever does. I take it that whatever a patient tells you stays
== kiddo_1, on 2003-06-25, to key 114
Kiddo,

The main shutoff is behind the dryer. There are some letters on the computer. Delete them without reading.
== kiddo_2, on 2003-08-31, to key 298
Kiddo,

The main shutoff is behind the dryer. There are some letters on the computer. Read them if you must.

You held the flashlight for me when you were six. Most people point it where they are looking. You pointed it where I was looking.
== kiddo_3, on 2003-10-08, to key 457
Kiddo,

The main shutoff is behind the dryer. There are some letters on the computer. I meant every one of them at the time. Whichever you sent was the right one.

You held the flashlight for me when you were six. Most people point it where they are looking. You pointed it where I was looking.

There. I believe I am going to finish this one.

Love,
Do
