// An anthem's result, which arrives in a burst of light.
import icons { Icon }

const spark_count = 48

pub view Finale(result: Text?) {
  <div class="finale" role="status">
    if result is some(text) {
      <p class="result">
        <Icon name={icons.sparkles}/>
        <span>{text}</span>
        <Icon name={icons.sparkles}/>
      </p>
      <div class="sparks" aria-hidden="true">
        // The steps have nothing in common with the ranges, so the sparks look scattered.
        for spark in 0..spark_count {
          <i
            style.left="{spark * 37 % 100}%"
            style.scale={0.6 + F64(spark % 5) * 0.25}
            style.animation-delay="{spark * 290 % 1700}ms"
            style.animation-duration="{2600 + spark * 410 % 1500}ms"
          ></i>
        }
      </div>
    }
  </div>
}
